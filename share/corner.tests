// The limits are in characters, and not in bytes.
expect CornerName.of("é".repeat(40)) is not none
expect CornerName.of(each("e".repeat(41), "", " ")) is none
expect RemarkText.of("é".repeat(200)) is not none
expect RemarkText.of(each("e".repeat(201), "", " ")) is none
