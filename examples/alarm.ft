# An alarm with two sounders, which share a power supply.

outcome silent = all "No alarm sounds" {
  main = new sounder "The main alarm is silent"
  spare = new sounder "The spare alarm is silent"
}

part sounder = any { coil = fault "Open coil" @ 0.01, supply }
supply = fault "The 5 V rail fails" @ 1e-6
