// Which of a collector's working swaps can't all go through. That happens if they've lowered a
// count, or the swaps are from before there were holds.
import ../share/stickers { Collection, Sticker }
import ./holds { Holds }
import ./open_swaps { OpenSwap }
import ./trade { Trade }

// All of a collector's working swaps, with the newest first.
pub type WorkingSwaps {
  swaps: List<OpenSwap>,
  mine: Collection,
  holds: Holds,
  crowded_out: Set<Text>,
}
  claim every sticker: Sticker {
    @holds.on_spares(sticker) == @swaps.count(it => it.my_side.gives.has(sticker))
  }

pub fn WorkingSwaps.new(take swaps: List<OpenSwap>, take mine: Collection) -> WorkingSwaps {
  (holds, crowded_out) = (Holds(swaps.map(it => it.my_side)), crowded_out_of(swaps, mine))
  WorkingSwaps { swaps, mine, holds, crowded_out }
}

// Names the partners whose swaps clash with this one. A swap that doesn't work has none.
pub fn WorkingSwaps.clashes_with(self, id: Str) -> List<Text> {
  claim result == match @swaps.first_where(it => it.id == id) {
    some(swap) =>
      @swaps.filter(it => it.id != id and @clash(swap.my_side, it.my_side)).map(it => it.partner)
    none => []
  }

  swap = @swaps.first_where(it => it.id == id) else return []
  short = swap.my_side.gives.keys().filter(it => @holds.on_spares(it) >= @mine.count(it))
  gets = swap.my_side.gets.keys()
  prove every other in @swaps {
    if other.id != id {
      lists_any(other.my_side, short, gets) == @clash(swap.my_side, other.my_side)
    }
  }

  @swaps.filter(it => it.id != id and lists_any(it.my_side, short, gets)).map(it => it.partner)
}

fn lists_any(side: Trade, gives: [Sticker], gets: [Sticker]) -> Bool {
  gives.any(it => side.gives.has(it)) or gets.any(it => side.gets.has(it))
}

// Whether "Accept all" would leave this offer out, or spoil it if it's the collector's own.
pub fn WorkingSwaps.is_crowded_out(self, id: Str) -> Bool { @crowded_out.has(id) }

fn crowded_out_of(swaps: [OpenSwap], mine: Collection) -> Set<Text> {
  var album = copy mine, ids = Set<Text>()
  for swap in reverse swaps {
    if not swap.is_incoming { continue }
    if swap.my_side.suits(album) {
      album = swap.my_side.applied_to(album)
    } else {
      ids.add(swap.id)
    }
  }

  for swap in swaps {
    if not swap.is_incoming and not swap.my_side.suits(album) { ids.add(swap.id) }
  }

  ids
}

// ## What the claims mean

// Whether both give a sticker that all the swaps together give more of than is spare, or both bring
// the same one.
spec fn WorkingSwaps.clash(self, side: Trade, other: Trade) -> Bool {
  any sticker: Sticker {
    (side.gets.has(sticker) and other.gets.has(sticker))
      or (side.gives.has(sticker)
        and other.gives.has(sticker)
        and @swaps.count(it => it.my_side.gives.has(sticker)) > @mine.count(sticker) - 1)
  }
}
