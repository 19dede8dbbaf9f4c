.skyline, .dusk { position: absolute; inset: 0 }
.skyline { background: linear-gradient(#9fd3ee, #e4f3f6 70%) }
.dusk { background: linear-gradient(#6b5199, #f08a5d 40%, #ffcf7d); transition: opacity 1s }
.sun { position: absolute; width: 2.25rem; height: 2.25rem; border-radius: 50%; background: #ffd75e; box-shadow: 0 0 0 0.4rem #ffd75e55, 0 0 2rem 0.5rem #ffe9a3; transition: left 1s, top 1s }
svg { position: absolute; inset: auto 0 0; width: 100%; height: 78% }
