.promenade { position: relative; overflow: hidden; border-radius: 1rem }
ul {
  --figure-width: min(4.25rem, 13vw);
  position: relative;
  display: flex;
  justify-content: space-evenly;
  margin: 0;
  padding: min(6rem, 14vw) 1rem 0.6rem;
  background: linear-gradient(transparent calc(100% - 1.9rem), #e3d5bf 0);
  list-style: none;
}
