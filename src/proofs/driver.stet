// What the driver's own bookkeeping has to satisfy, and why that keeps the wall's rules.
part of driver

// It has the wiring and the tiles of the panel with this index.
spec fn PanelState.is_for(self, index: Int, wall: Wall, layout: Layout) -> Bool {
  0 <= index < wall.panels.size
    and @wiring == wall.panels[index].wiring
    and @is_valid(layout)
    and every tile in @first_tile..@end_tile { layout.grids[tile].panel == index }
}

spec fn PanelState.can_fire(self, pulse: Pulse) -> Bool {
  @first_tile <= pulse.tile < @end_tile and matrix.is_within(pulse.lines(), @wiring)
}

spec fn PanelState.is_valid(self, layout: Layout) -> Bool {
  @first_tile <= @current_tile
    and (@current_tile < @end_tile or @first_tile == @end_tile)
    and @end_tile <= layout.grids.size
    and if @only_block is some(block) {
      @first_tile < @end_tile
        and layout.grids[@first_tile].first_block == block
        and layout.grids[@first_tile].shape == one_block
    }
}

spec fn can_join(panels: [u32], queue: Queue) -> Bool {
  are_distinct(panels) and every panel in panels { not queue.holds(panel) }
}

// No panel has two pulses in the volley, and none that has one is in the queue.
spec fn have_had_turns(pulses: [Pulse], tiles: [Tile], queue: Queue) -> Bool {
  rules.is_one_per_panel(pulses, tiles)
    and every pulse in pulses { not queue.holds(tiles[pulse.tile].panel) }
}

// They're the latest volleys of the history, and all the others have come to rest by `now`.
spec fn are_all_turning(
  turning: [Volley],
  history: [Volley],
  turn: Duration,
  now: Duration,
) -> Bool {
  rested = history.size - turning.size
  rested >= 0
    and turning == history[rested..]
    and every i in 0..rested { history[i].start + turn <= now }
}

// The record has a dot as turning if one of the volleys reaches it, and no two of them do.
spec fn are_flagged(turning: [Volley], blocks: [Block], layout: Layout) -> Bool {
  every dot: Dot {
    times_reached(turning, dot) == Int(state_of(dot, blocks, layout).turning)
  }
}

spec fn times_reached(volleys: [Volley], dot: Dot) -> Int {
  volleys.count(volley => reaches(volley.pulses, dot))
}

// The record has each dot's face in the frame, and its face after the history.
spec fn has_true_faces(
  blocks: [Block],
  layout: Layout,
  frame: Bitmap,
  history: [Volley],
  start: Bitmap,
) -> Bool {
  every dot: Dot {
    state = state_of(dot, blocks, layout)
    state.target == rules.is_bright_in(frame, dot, layout.tiles)
      and state.sent == rules.is_bright_after(history, start, dot, layout.tiles)
      and (dot.is_on(layout.tiles) or not state.sent)
  }
}

proof fn none_wrong_shows_frame(
  blocks: [Block],
  layout: Layout,
  frame: Bitmap,
  history: [Volley],
  start: Bitmap,
) {
  require has_true_faces(blocks, layout, frame, history, start)
  claim if wrong_dots(blocks) == 0 { rules.shows(frame, history, start, layout.tiles) }

  record.none_wrong_is_complete(blocks, layout)
}

proof fn firing_corrects(driver: Driver, volley: Volley, blocks: [Block]) {
  spec tiles = driver.layout.tiles
  spec history = driver.history + [volley]

  require record.are_sent(volley.pulses, driver.blocks, blocks, driver.layout)

  claim rules.only_corrects(volley.pulses, driver.frame, driver.history, driver.start, tiles)
  claim has_true_faces(blocks, driver.layout, driver.frame, history, driver.start)
  claim if wrong_dots(blocks) == 0 { rules.shows(driver.frame, history, driver.start, tiles) }

  unfold record.are_sent(volley.pulses, driver.blocks, blocks, driver.layout)

  none_wrong_shows_frame(blocks, driver.layout, driver.frame, history, driver.start)
}

proof fn firing_is_safe(driver: Driver, volley: Volley, blocks: [Block]) {
  spec tiles = driver.layout.tiles

  require volley.start == driver.now,
    record.are_sent(volley.pulses, driver.blocks, blocks, driver.layout)
  require rules.fits_supply(volley.pulses, driver.wall),
    rules.is_one_per_panel(volley.pulses, driver.layout.tiles)
  require every pulse in volley.pulses {
    rules.fits_wiring(pulse, driver.wall, driver.layout.tiles)
  }

  claim rules.is_safe(driver.history + [volley], driver.wall, tiles)
  claim are_flagged(driver.turning.items() + [volley], blocks, driver.layout)

  turning = driver.turning.items()
  unfold record.are_sent(volley.pulses, driver.blocks, blocks, driver.layout)
  prove every dot: Dot {
    if reaches(volley.pulses, dot) { times_reached(turning, dot) == 0 }
  }

  // So an earlier volley either shares no dot with this one, or has come to rest.
  prove every earlier in driver.history { rules.may_follow(earlier, volley, driver.wall) }
}

proof fn oldest_is_turning(driver: Driver) {
  require driver.turning.size > 0
  claim every dot: Dot {
    if reaches(driver.turning.items()[0].pulses, dot) {
      state_of(dot, driver.blocks, driver.layout).turning
    }
  }
}
