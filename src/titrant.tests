test "a tick's pH gives that tick, and a pH just short of it gives the one before" (tick: Tick) {
  titrant = each(Titrant.all)
  ph = titrant.ph_of(tick)
  if tick < ticks.highest { expect titrant.tick_of(ph) == tick }
  if tick > ticks.lowest {
    expect titrant.tick_of(ph.nextafter(titrant.ph_of(tick - 1))) == tick - 1
  }
}
