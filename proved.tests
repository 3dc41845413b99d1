const source: [u8] = embed "proved.stet"

test "every law names both types, so none depends on being cited" {
  laws = source.utf8_lossy().lines().filter(line => line.starts_with("pub proof fn "))
  expect laws.size >= 3
  for law in laws {
    (name, parameters) = law.cut('(')
    expect not name.has('<')
    expect parameters is some(text) and text.contains("<F64>") and text.contains("<F32>")
  }
}
