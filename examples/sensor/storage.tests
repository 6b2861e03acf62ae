// Helpers that keep the sensor's mark behind a link, in storage that can be taken away.
import file_details
import io

// A new version's folder has nothing but the link.
pub fn install() {
  io.remove("mark")
  file_details.make_symlink("/state/mark", "mark")
  io.sync_parent("mark")
}

pub fn mount_and_install() {
  io.make_folders("/state")
  install()
}

// This leaves an empty mount point.
pub fn unmount() {
  io.rename("/state", "/unmounted")
  io.make_folders("/state")
}

// Nothing may have been written in the mount point meanwhile.
pub fn remount() {
  expect io.list_names("/state").is_empty()
  io.remove("/state")
  io.rename("/unmounted", "/state")
}
