// Crashes the sensor and fails its disk at any point in a save, and then cuts the power.
import sim
import system { FakeDisk }
import tickid { Id }
import ./main { Reading, epoch, label, set_up, shut_down, start }

with Fs, Disk, FileInfo, FileControl = FakeDisk.new()

// The labels that others have seen, which outlast a crash.
shared port Sent = Labels { add, all }
type Labels { ids: List<Id<Reading>> = [] }
fn Labels.add(edit self, id: Id<Reading>) { @ids.push(id) }
fn Labels.all(self) -> List<Id<Reading>> { @ids }

test "it never goes back, through shutdowns, crashes, disk failures and power cuts"
    with Sent = Labels {} {
  set_up()
  is_planned = each(false, true)
  for hours in [[5, 5, 7], [6, 1, 9]] {
    simulate(() => sim.with_crashes(() => {
      {
        var sensor = start(7)
        for hour in hours { Sent.add(label(edit sensor, epoch + hour * 1h)) }
        if is_planned { shut_down(edit sensor) }
      } catch _ {}
    }))

    Disk.restart(Sim.below(9))
  }

  var sensor = start(7)
  Sent.add(label(edit sensor, epoch))
  labels = Sent.all()
  for at in 1..labels.size { expect labels[at - 1] < labels[at] }
}
