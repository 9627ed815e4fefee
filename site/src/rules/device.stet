// The three ranges of widths that a mockup is laid out for, and that a remark can be about.
import json { Json }

pub const min_width = 320
pub const max_width = 1440

pub type Width = Int where min_width <= it <= max_width

pub table Device | label: Str | from: Width | to: Width | usual_width: Width {
  phone          | "Phone"    | 320         | 599       | 390
  tablet         | "Tablet"   | 600         | 1023      | 768
  desktop        | "Desktop"  | 1024        | 1440      | 1200
}

pub fn Device.at(width: Width) -> Device {
  claim every device: Device { (result == device) == (device.from <= width <= device.to) }
  claim (result == :phone) == (width <= 599) and (result == :desktop) == (width >= 1024)

  if width < Device.tablet.from {
    :phone
  } else if width < Device.desktop.from {
    :tablet
  } else {
    :desktop
  }
}

// Names some devices in a sentence, as in "phone and tablet".
pub fn in_words(devices: [Device]) -> Text {
  last = devices.last() else return ""
  others = devices[..devices.size - 1].map(device => device.name).join(", ")
  if others.is_empty() { last.name } else { "{others} and {last.name}" }
}

pub data PerDevice<T> { phone: T, tablet: T, desktop: T }
pub PerDevice<T: Json> is Json

pub fn per_device<T>(take phone: T, take tablet: T, take desktop: T) -> PerDevice<T> {
  PerDevice { phone, tablet, desktop }
}

pub fn everywhere<T: Copy>(value: T) -> PerDevice<T> { per_device(value, value, value) }

pub fn just(devices: [Device]) -> PerDevice<Bool> {
  claim every device: Device { result.on(device) == devices.has(device) }

  per_device(devices.has(:phone), devices.has(:tablet), devices.has(:desktop))
}

pub fn PerDevice.on(self, device: Device) -> edit T {
  match device {
    :phone => @phone
    :tablet => @tablet
    :desktop => @desktop
  }
}

pub fn PerDevice.map<T, U>(self, convert: fn(T) -> U) -> PerDevice<U> {
  per_device(convert(@phone), convert(@tablet), convert(@desktop))
}

expect Device.at(599) == :phone and Device.at(600) == :tablet
expect Device.at(1023) == :tablet and Device.at(1024) == :desktop
expect in_words([:tablet]) == "tablet"
expect in_words(Device.all) == "phone, tablet and desktop"
