import codec

test "a small picture has the bytes that Python's zlib gives" {
  file = encode(Grid { width: 2, height: 1, cells: [1, 0] }, [[1, 2, 3], [4, 5, 6]])
  expect codec.base64(file)
    == "iVBORw0KGgoAAAANSUhEUgAAAAIAAAABCAMAAADD/I+4AAAABlBMVEUBAgME"
      + "BQaVU29IAAAADklEQVR4AQEDAPz/AAEAAAUAAvzfG1MAAAAASUVORK5CYII="
}
