import system { FakeDisk }
import ./deck { Card }
import ./fixtures { day }

test "a power cut during a save leaves the old progress or the new"
    with Fs, Disk, FileInfo, FileControl = FakeDisk.new() {
  var earlier = Progress()
  earlier.record_miss(Card("dog", "perro").id, day(0))
  var later = copy earlier
  later.record_mix_up(Card("dog", "perro").id, Card("cat", "gato").id, day(0))

  store = Storage.open("data")
  store.save(earlier)
  Disk.power_loss_after = each(0..10)
  store.save(later) catch _ {}
  _ = take store
  Disk.restart(each(0..10))

  found = Storage.open("data").load()
  expect found == earlier or found == later
}
