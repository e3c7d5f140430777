// Runs all of a wall's panels from one supply, while their discs turn.
//
// The panels fire in volleys. Each gives at most one pulse to a volley, and a volley is over before
// the next begins, so the wall's current is just that of one volley.
import cpu/simd512
import ./batch { Batch, Wirings }
import ./bitmap { Bitmap }
import ./layout { Layout }
import ./matrix { Block, Shape, one_block, wrong_dots }
import ./queue { Queue, are_distinct }
import ./record { state_of }
import ./rules
import ./tile { Dot, Tile, tiles_of }
import ./volley { Firing, Pulse, Volley, coils_on, reaches }
import ./units { Microamps }
import ./wall { Wall, Wiring }

part proofs/driver

const smallest_batch = 8  // Fewer panels than this are quicker one at a time.

type PanelState {
  wiring: Wiring,
  first_tile: u32,
  end_tile: u32,
  current_tile: u32,  // Where the search for a pulse resumes.
  only_block: u32?,   // None if it has several.
}

// What a panel has left to do. Every pulse touches this, so it's kept small.
type Backlog {
  unsent: Int = 0,  // How many of its dots still need a pulse.
  slowness: u32,    // How many times as many dots the strongest panel can pulse.
}

inline fn Backlog.work(self) -> Int { @unsent * @slowness }

// Returns true if the panel has more to do, and so has to go back in the queue.
inline fn Backlog.lessen(edit self, dots: Int) -> Bool {
  @unsent -= dots
  @unsent > 0
}

pub type Driver {
  pub readonly now: Duration = 0s,
  pub readonly still_from: Duration = 0s,  // When every disc that was pulsed will be at rest.
  pub readonly unsent: Size = 0,           // How many dots still need a pulse.
  pub readonly layout: Layout,
  pulse: Duration,
  turn: Duration,
  limit: Microamps,
  coil: Microamps,
  blocks: List<Block>,
  is_idle: List<Bool>,  // For each tile, true if it's known to have no dot that's ready.
  panels: List<PanelState>,
  backlogs: List<Backlog>,   // One for each panel.
  strongest: Size,           // The most dots that any panel can pulse.
  packed_wirings: Wirings?,  // None unless each panel is a single block.
  batch: Batch = Batch(),
  picked: List<u32>,                                     // Scratch space for a list of panels.
  offered: [u32; batch.capacity] = [0; batch.capacity],  // The same, for those of a batch.
  queue: Queue,
  turning: Deque<Volley> = Deque(),  // Oldest first, which is the order that they come to rest in.

  pub readonly wall: ProofOnly<Wall>,
  pub readonly start: ProofOnly<Bitmap>,                           // What the wall showed at first.
  pub readonly frame: ProofOnly<Bitmap>,                           // What it's working toward.
  pub readonly history: ProofOnly<List<Volley>> = proof_only([]),  // All that it has fired.
}
  // The volleys keep to the supply and the wiring, and pulse no dot while it's turning.
  claim rules.is_safe(@history, @wall, @layout.tiles)
  claim every volley in @history {
    volley.start + @wall.pulse <= @now and volley.start + @wall.turn <= @still_from
  }
  // The count of unsent dots is exact, so when it's 0 the volleys have made the whole frame.
  claim @unsent == wrong_dots(@blocks)
  claim if @unsent == 0 { rules.shows(@frame, @history, @start, @layout.tiles) }
  // The record agrees with the frame and the history.
  claim @blocks.size == @layout.places.size
  claim has_true_faces(@blocks, @layout, @frame, @history, @start)
  claim are_all_turning(@turning.items(), @history, @wall.turn, @now)
  claim are_flagged(@turning.items(), @blocks, @layout)
  claim every volley in @turning { rules.is_one_per_panel(volley.pulses, @layout.tiles) }
  claim @still_from <= @now + @turn
  // What was worked out from the wall's description agrees with it.
  claim @layout.tiles == tiles_of(@wall)
  claim @limit == @wall.limit and @coil == @wall.coil
  claim @pulse == @wall.pulse and @turn == @wall.turn
  claim every panel in @wall.panels { panel.largest_pulse() <= @strongest }
  claim every index, panel in @panels { panel.is_for(index, @wall, @layout) }
  claim if @packed_wirings is some(wirings) {
    wirings.panels == @wall.panels and @layout.has_block_panels()
  }
  // What the methods leave alone.
  claim every method {
    @wall == old @wall and @layout == old @layout and @start == old @start
  }
  claim every method except [fire] { @history == old @history }
  claim every method except [aim] { @frame == old @frame }
  // Time never goes back.
  claim every method { @now >= old @now and @still_from >= old @still_from }

// The wall starts at rest, showing `picture`.
pub fn Driver.new(wall: Wall, picture: Bitmap) -> Driver {
  claim result.wall == wall and result.start == picture and result.history.is_empty()

  layout = Layout(tiles_of(wall))
  panels = panel_states(wall, layout)
  strongest = wall.panels.map(panel => panel.largest_pulse()).max() else panic("a wall has panels")
  blocks = record.showing(picture, layout)
  packed_wirings = if layout.has_block_panels() { some(Wirings(wall.panels)) } else { none }
  Driver {
    pulse: wall.pulse,
    turn: wall.turn,
    limit: wall.limit,
    coil: wall.coil,
    wall: proof_only(wall),
    start: proof_only(picture),
    frame: proof_only(picture),
    is_idle: List.filled(layout.grids.size, false),
    layout,
    blocks,
    backlogs: wall.panels.map(panel => Backlog {
      slowness: u32(strongest / panel.largest_pulse()),
    }),
    strongest,
    packed_wirings,
    picked: List.filled(panels.size, u32(0)),
    queue: Queue(panels.size),
    panels,
  }
}

fn panel_states(wall: Wall, layout: Layout) -> List<PanelState> {
  claim every index, state in result { state.is_for(index, wall, layout) }

  var states = List<PanelState>(), end_tile = u32(0)
  for index, panel in wall.panels {
    invariant states.size == index and end_tile <= layout.grids.size

    (first_tile, first) = (end_tile, layout.grids[end_tile])
    while layout.grids.get(end_tile) is some(grid) and grid.panel == index { end_tile += 1 }

    is_one_block = end_tile == first_tile + 1 and first.shape == one_block
    states.push(PanelState {
      wiring: panel.wiring,
      first_tile,
      end_tile,
      current_tile: first_tile,
      only_block: if is_one_block { first.first_block } else { none },
    })
  }

  states
}

// Makes `frame` the picture to work toward. Whatever was unsent of the last one is dropped.
pub simd fn Driver.aim(edit self, frame: Bitmap) {
  claim @frame == frame

  simd512.enable()
  record.load_targets(edit @blocks, @layout, frame)
  @frame = proof_only(frame)
  proof none_wrong_shows_frame(@blocks, @layout, @frame, @history, @start)
  @is_idle.fill(false)
  for edit panel in @panels { panel.current_tile = panel.first_tile }
  for edit backlog in @backlogs { backlog.unsent = 0 }
  for index, block in @blocks {
    invariant @backlogs.sum(backlog => backlog.unsent) == wrong_dots(@blocks[..index])

    @backlogs[@layout.places[index].panel].unsent += block.change_count()
  }

  var most_work = 0
  for backlog in @backlogs { most_work = max(most_work, backlog.work()) }
  @unsent = @backlogs.sum(backlog => backlog.unsent)
  @queue.reset(most_work)
  enqueue(edit @queue, @backlogs, edit @picked, @panels.size, index => u32(index))
}

pub fn Driver.unsent_by_panel(self) -> List<Int> { @backlogs.map(backlog => backlog.unsent) }

// Returns how many of each panel's dots would have to change, from this frame to `next`.
pub simd fn Driver.changes_to(self, next: Bitmap) -> List<Int> {
  simd512.enable()
  var changes = List.filled(@panels.size, 0)
  for index, place in @layout.places {
    var block = Block { sent: @blocks[index].target }
    next.copy_rows(place.x, place.y, place.width, place.height, edit block.target)
    changes[place.panel] += block.change_count()
  }

  changes
}

// Fires as many pulses as the supply can feed, puts them in `pulses`, and waits for them to end.
// If every unsent dot is still turning, there are no pulses, no time passes and the result is none.
pub simd fn Driver.fire(edit self, edit pulses: List<Pulse>) -> ignorable Volley? {
  claim rules.only_corrects(pulses, @frame, old @history, @start, @layout.tiles)
  claim if result is some(volley) {
    volley.pulses == pulses and volley.start == old @now and @history == old @history + [volley]
  } else {
    pulses.is_empty() and @history == old @history
  }

  simd512.enable()
  pulses.clear()

  // As a Size, this would be guarded, and the claim on the limit could rest on that guard.
  var spare: Int = @limit / @coil
  var unfinished = 0
  edit backlogs = @backlogs[..]
  edit picked = @picked[..]
  proof record.none_is_sent(@blocks, @layout)
  while spare > 0 and not @queue.is_empty() {
    invariant spare >= 0 and pulses.sum(coils_on) + spare == @limit / @coil
    invariant have_had_turns(pulses, @layout.tiles, @queue)
    invariant 0 <= unfinished <= picked.size and can_join(picked[..unfinished], @queue)
    invariant record.are_sent(pulses, old @blocks, @blocks, @layout)
    invariant @blocks.size == @layout.places.size
    invariant every pulse in pulses { rules.fits_wiring(pulse, @wall, @layout.tiles) }
    invariant every index, panel in @panels { panel.is_for(index, @wall, @layout) }

    is_worth_a_batch = spare >= smallest_batch * @strongest and @queue.size >= smallest_batch
    if is_worth_a_batch and @packed_wirings is some(wirings) {
      // However large their pulses turn out to be, there's power for this many panels.
      sure = min(min(spare / @strongest, @queue.size), batch.capacity)
      spec queue_before = @queue
      edit blocks = @blocks[..]
      edit batch_of_panels = @batch
      @queue.pop_into(
        edit @offered[..sure],
        (turn, panel) => batch_of_panels.look_at(turn, blocks[panel]),
      )
      spec before = pulses
      count = batch_of_panels.choose(@offered[..sure], blocks, wirings)
      proof sum_bounds(batch_of_panels.dot_counts[..count], dots => Int(dots), 0, @strongest)
      spare -= batch_of_panels.send(
        count,
        edit blocks,
        edit pulses,
        proof_only(@layout),
        proof_only(old @blocks),
      )
      prove every i in 0..count {
        queue_before.holds(batch_of_panels.panels[i])
          and not @queue.holds(batch_of_panels.panels[i])
      }

      for i in 0..count {
        invariant 0 <= unfinished <= picked.size and can_join(picked[..unfinished], @queue)
        invariant every j in i..count {
          every k in 0..unfinished { picked[k] != batch_of_panels.panels[j] }
        }

        panel = batch_of_panels.panels[i]
        picked[unfinished] = panel
        unfinished += Int(backlogs[panel].lessen(batch_of_panels.dot_counts[i]))
      }

      prove every i in 0..before.size { pulses[i] == before[i] }
      prove every i in before.size..pulses.size { pulses[i].tile < @layout.grids.size }
      prove every i in 0..pulses.size { rules.fits_wiring(pulses[i], @wall, @layout.tiles) }
    } else if @queue.pop() is some(panel) {
      spec between = @blocks
      pulse =
        pulse_panel(edit @panels[panel], edit @is_idle, edit @blocks, @layout, spare) else continue
      proof record.one_more_is_sent(pulses, pulse, old @blocks, between, @blocks, @layout)
      pulses.push(pulse)
      spare -= pulse.lines().dot_count()
      picked[unfinished] = panel
      unfinished += Int(backlogs[panel].lessen(pulse.lines().dot_count()))
    }
  }

  if pulses.is_empty() { return none }

  // These go back only now, so that no panel fires twice at once.
  @queue.push_all(picked[..unfinished], panel => backlogs[panel].work())
  @unsent -= @limit / @coil - spare
  volley = Frozen.of(Firing { start: @now, pulses })
  proof firing_is_safe(old self, volley, @blocks)
  proof firing_corrects(old self, volley, @blocks)
  @turning.push_back(volley)
  @history = proof_only(@history + [volley])
  @still_from = @now + @turn
  @now += @pulse
  @settle()
  volley
}

// Returns when the next disc comes to rest, if any is turning.
pub fn Driver.next_rest(self) -> Duration? { (try @turning.first()).start + @turn }

// Returns the first time from now on when the pulses so far are over, and every disc is at rest.
pub fn Driver.landing(self) -> Duration { max(@now, @still_from) }

// A time that has passed means no wait.
pub fn Driver.wait_until(edit self, time: Duration) {
  claim @now == max(old @now, time)

  @now = max(@now, time)
  @settle()
}

// Notes which discs have come to rest by now, which may give their panels work.
inline fn Driver.settle(edit self) {
  while @next_rest() is some(rest) and rest <= @now { @settle_oldest() }
}

simd fn Driver.settle_oldest(edit self) {
  proved require @next_rest() is some(rest) and rest <= @now

  simd512.enable()
  volley = @turning.pop_front() else panic("a volley is due to come to rest")
  pulses = volley.pulses[..]
  proof oldest_is_turning(old self)
  if @packed_wirings is not none {
    record.rest_all(edit @blocks, pulses, proof_only(@layout), tile => (tile, one_block))
    enqueue(edit @queue, @backlogs, edit @picked, pulses.size, index => pulses[index].tile)
  } else {
    grids = @layout.grids[..]
    record.rest_all(
      edit @blocks,
      pulses,
      proof_only(@layout),
      tile => (grids[tile].first_block, grids[tile].shape),
    )
    for pulse in pulses { @is_idle[pulse.tile] = false }
    enqueue(
      edit @queue,
      @backlogs,
      edit @picked,
      pulses.size,
      index => grids[pulses[index].tile].panel,
    )
  }
}

// Queues each panel that `pick` returns, unless it's finished or queued already. `pick` is called
// with the numbers up to `count`.
inline fn enqueue(
  edit queue: Queue,
  backlogs: [Backlog],
  edit picked: [u32],
  count: Size,
  pick: fn(Size) -> u32,
) {
  require count <= picked.size, backlogs.size == queue.is_waiting.size
  proved require every j in 0..count {
    every i in 0..j { pick(i) != pick(j) }
  }

  is_waiting = queue.is_waiting[..]
  var kept = 0
  for index in 0..count {
    invariant every later in index..count {
      every k in 0..kept { picked[k] != pick(later) }
    }

    panel = pick(index)
    picked[kept] = panel
    kept += Int((backlogs[panel].unsent > 0) & (not is_waiting[panel]))
  }

  queue.push_all(picked[..kept], panel => backlogs[panel].work())
}

// Sends a panel's next pulse, if it has a dot that's ready.
inline fn pulse_panel(
  edit panel: PanelState,
  edit is_idle: [Bool],
  edit blocks: [Block],
  layout: Layout,
  spare: Int,
) -> Pulse? {
  proved require panel.is_valid(layout), blocks.size == layout.places.size
  claim if result is some(pulse) {
    record.are_sent([pulse], old blocks, blocks, layout)
  } else {
    blocks == old blocks
  }

  claim panel.is_valid(layout)
    and panel == PanelState { ..old panel, current_tile: panel.current_tile }
  claim if result is some(pulse) { panel.can_fire(pulse) and coils_on(pulse) <= spare }

  block = panel.only_block
    else return pulse_large_panel(edit panel, edit is_idle, edit blocks, layout, spare)
  pulse_tile(
    panel.first_tile,
    edit blocks,
    block,
    one_block,
    panel.wiring,
    spare,
    proof_only(layout),
  )
}

simd fn pulse_large_panel(
  edit panel: PanelState,
  edit is_idle: [Bool],
  edit blocks: [Block],
  layout: Layout,
  spare: Int,
) -> Pulse? {
  proved require panel.is_valid(layout), blocks.size == layout.places.size
  claim if result is some(pulse) {
    record.are_sent([pulse], old blocks, blocks, layout)
  } else {
    blocks == old blocks
  }

  claim panel.is_valid(layout)
    and panel == PanelState { ..old panel, current_tile: panel.current_tile }
  claim if result is some(pulse) { panel.can_fire(pulse) and coils_on(pulse) <= spare }

  simd512.enable()
  for _ in panel.first_tile..panel.end_tile {
    if not is_idle[panel.current_tile] {
      grid = layout.grids[panel.current_tile]
      pulse = pulse_tile(
        panel.current_tile,
        edit blocks,
        grid.first_block,
        grid.shape,
        panel.wiring,
        spare,
        proof_only(layout),
      )
      if pulse is not none { return pulse }
      is_idle[panel.current_tile] = true
    }

    panel.current_tile += 1
    if panel.current_tile == panel.end_tile { panel.current_tile = panel.first_tile }
  }

  none
}

inline fn pulse_tile(
  tile: u32,
  edit blocks: [Block],
  first: u32,
  shape: Shape,
  wiring: Wiring,
  spare: Int,
  layout: ProofOnly<Layout>,
) -> Pulse? {
  proved require blocks.size == layout.places.size, layout.puts(tile, first, shape)
  claim if result is some(pulse) {
    record.are_sent([pulse], old blocks, blocks, layout)
  } else {
    blocks == old blocks
  }

  claim if result is some(pulse) {
    pulse.tile == tile and matrix.is_within(pulse.lines(), wiring) and coils_on(pulse) <= spare
  }

  own = blocks[first..][..shape.across * shape.down]
  pulse = Pulse(tile, try matrix.choose(own, shape, wiring, spare))
  record.send(edit blocks, first, shape, pulse, layout)
  pulse
}
