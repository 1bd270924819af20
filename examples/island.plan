// The island's four-digit numbers are gaining the prefix 52: 3456 becomes 523456.
line town
line emergency
line cable
line satellite
line switchboard

context island {
  timer 4s

  999 immediate { try emergency; try town }
  52[2-5]XXX { try town }

  // The old numbers keep working.
  [2-5]XXX {
    announce "This number now begins with 52"
    prefix 52
    goto island
  }

  // The outside world. Each carrier wants the number its own way.
  00ZXXXXX+ {
    try cable strip 2 prefix 011
    try satellite prefix 0
    announce "All overseas lines are busy"
  }

  // Guests can dial whatever the island can, but their rooms come first.
  context hotel {
    timer 2s
    0 { try switchboard }
    2XX { try switchboard prefix 0 }
    8 immediate { strip 1; goto island }
  }
}
