test "amounts are grouped in thousands, lakhs and crores" {
  expect show(0) == "₹0" and show(999) == "₹999" and show(1001) == "₹1,001"
  expect show(100_000) == "₹1,00,000" and show(10_203_004.05) == "₹1,02,03,004.05"
  expect show(-0.5) == "-₹0.50"
}

test "what's shown reads back as the same amount" (amount: Amount, is_negative: Bool) {
  signed = if is_negative { -Rupees(amount) } else { amount }
  expect Rupees.read(show(signed).replace("₹", "").replace(",", "")) == signed
}
