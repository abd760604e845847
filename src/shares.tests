test "a share is shown with two decimals, however it was sent" {
  (sent, shown) =
    each(("0", "0.00"), ("0.05", "0.05"), ("7.5", "7.50"), ("050", "50.00"), ("100.00", "100.00"))

  expect Share.read(sent)?.text() == shown
}

test "every share reads back as itself" {
  for hundredths in 0..=whole {
    expect Share.read(Share { hundredths }.text()) == Share { hundredths }
  }
}

test "nothing else is a share" {
  out_of_range = ["100.01", "-1", "-0", "99999999999999999999"]
  misspelled = ["", "+5", ".5", "5.", "5.000", "5e1", "1.e1", "5%", " 5", "5 ", "5,5", "\u{665}"]
  expect (out_of_range[..] + misspelled).all(text => Share.read(text) is none)
}
