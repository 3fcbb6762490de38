// The browser's GPU. It may be taken away, as after a long sleep, and every picture goes with it.
import gpu

// It's `missing` in a browser that has never had one. Each that's `ready` has a new number, so
// whatever was made on a device is lost once that's no longer the current one.
pub type Device = starting | missing | ready(number: Int) | away

pub var current = Device.starting

task find {
  var found = 0
  loop {
    if await gpu.start() {
      found += 1
      @current = :ready(found)
      await gpu.lost()
      @current = :away
    } else if found == 0 {
      @current = :missing
    }

    await sleep(2s)
  }
}

pub fn Device.is_lost(self) -> Bool { self != device.current }
