test "names that differ in other ways are different analysts'" {
  (one, other) = each(
    ("Bo", "Boe"),
    ("Ann Lee", "AnnLee"),
    ("Ann Lee", "Ann-Lee"),
    ("O'Neil", "ONeil"),
    ("Zoë", "Zoe"),
    ("Iż", "Iz"),
    ("Işık", "Isik"),
  )

  expect analyst_key(one) != analyst_key(other)
}

test "any letter may be in either case, with its accents joined or apart" (name: Text) {
  for retyped in [unicode.upper(unicode.nfd(name)), unicode.lower(name), unicode.nfd(name)] {
    expect analyst_key(retyped) == analyst_key(name)
  }
}
