test "only the witnesses learn of an event" {
  var grapevine = Grapevine()
  grapevine.spread(Event { facts: [:roar], source: :saw, witnesses: [:bea, :lou] })
  expect Guest.all.filter(guest => grapevine.mind(guest).knows(:roar)) == [:bea, :lou]
  expect not grapevine.mind(:bea).knows(:cave)
}
