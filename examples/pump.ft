# A made-up infusion pump. It has two monitors, each of which should stop a runaway by itself.

outcome overdose = any "The patient gets too much of the drug" {
  all "The pump runs away, and nothing stops it" {
    runaway = any "The motor runs too fast" {
      stuck_driver = fault "The motor driver sticks on"
      clock
      flow_misread
    }
    all "Neither monitor stops the motor" {
      primary = new monitor(mains) "The primary monitor fails"
      backup = new monitor(battery) "The backup monitor fails"
    }
  }

  all "The drug flows freely" {
    door_open = fault "The door is opened during an infusion"
    clamp = new valve "The line clamp fails to close"
    check_valve = new valve
  }
}

# These are shared: each is one cause, wherever its name appears.
clock = fault "The crystal runs slow"
mains = fault "The mains regulator fails"
battery = fault "The battery is flat"
flow_misread = at least 2 "The flow sensors outvote the truth" {
  left = new sensor, middle = new sensor, right = new sensor
}

# These are parts: each `new` gets faults of its own.
part monitor(supply) = any {
  cpu = fault "Its processor hangs"
  supply
  clock
}

part sensor = fault "The sensor reads low"
part valve = fault "The valve sticks open"
