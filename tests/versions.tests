// A record in the user's events gets a new version between saving a checkpoint and resuming it.
import upgrader { Reader }
import ./amounts { Cents, Dollars, Place, lines, no_upgrades, reloaded, store, upgrades }

test "an unread payment in dollars is resumed in cents, and is only converted once" {
  var old_read = Reader.new(no_upgrades<Dollars>())
  store(edit old_read, :payment, 2)

  checkpoint = reloaded<Dollars, Cents>(old_read.checkpoint(), each(Place.all))
  var reader = Reader.resume(no_upgrades<Cents>(), checkpoint)
  if each(false, true) {
    again = reloaded<Cents, Cents>(reader.checkpoint(), each(Place.all))
    reader = Reader.resume(no_upgrades<Cents>(), again)
  }

  expect lines(edit reader) == ["#0 ann [1] payment 200"]
}

test "a part, a waiting event and a carried value are converted too" {
  var old_read = Reader.new(upgrades<Dollars>())
  store(edit old_read, :payment, 2)
  store(edit old_read, :deposit, 3)
  store(edit old_read, :payment, 4)
  expect lines(edit old_read) == ["#0 ann [1] payment 2"]

  checkpoint = reloaded<Dollars, Cents>(old_read.checkpoint(), each(Place.all))
  var reader = Reader.resume(upgrades<Cents>(), checkpoint)
  store(edit reader, :balance, 500)
  store(edit reader, :refund, 0)
  expect lines(edit reader)
    == ["#1 ann [2, 4] order 800", "#2 ann [3] payment 400", "#3 ann [5] refund 400"]
}
