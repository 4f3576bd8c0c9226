// Stickers, and one collector's collection of them. The server and the page both work with these.
import fields

// The largest printed albums have about a thousand stickers.
pub const max_sticker = 2_000
pub const max_copies = 99

pub type Sticker = Int where 1 <= it <= max_sticker
pub type Copies = Int where 0 <= it <= max_copies

pub fn up_to(last: Sticker) -> List<Sticker> { List.filled_by(last, index => Sticker(index + 1)) }

// `group_spares` is how many spares of the sticker everyone in its album has between them.
pub fn is_rare(group_spares: Int) -> Bool { group_spares == 1 }

// How many copies someone has of each sticker. One that isn't listed has none.
pub data Collection { copies: Map<Sticker, Copies> = Map() }

pub fn Collection.count(self, sticker: Sticker) -> Copies {
  // The other claims all call this, so only this one would notice a mistake in it.
  claim if @copies.has(sticker) { result == @copies[sticker] } else { result == 0 }

  @copies.get(sticker) else 0
}

pub fn Collection.needs(self, sticker: Sticker) -> Bool { @count(sticker) == 0 }

// The first copy goes in the album, so only the others are spare.
pub fn Collection.can_spare(self, sticker: Sticker) -> Bool { @count(sticker) >= 2 }

// The stickers that this collector can spare and the other needs, in no particular order.
pub fn Collection.spares_for(self, other: Collection) -> List<Sticker> {
  claim every sticker: Sticker {
    result.has(sticker) == (@count(sticker) > 1 and other.count(sticker) == 0)
  }

  claim result.all_distinct(sticker => sticker)

  @copies.keys().filter(sticker => @can_spare(sticker) and other.needs(sticker))
}

// The highest number that this collector has a copy of, or 0.
pub fn Collection.highest(self) -> Int {
  claim every sticker: Sticker { sticker <= result or @count(sticker) == 0 }
  claim result == 0 or any sticker: Sticker { sticker == result and @count(sticker) > 0 }

  @copies.keys().filter(sticker => not @needs(sticker)).map(sticker => Int(sticker)).max() else 0
}

// `got` and `needed` count different stickers, and `spares` counts copies.
pub data Progress { got: Size, needed: Size, spares: Int } where got + needed > 0

pub Progress is fields.Fields

pub fn Collection.progress(self, album_size: Sticker) -> Progress {
  got = @copies.count((_, copies) => copies > 0)
  Progress {
    got,
    needed: Size.of(album_size - got) else panic("every sticker is in its album"),
    spares: @copies.values().sum(copies => Int(copies)) - got,
  }
}

// This rounds down, so that only a full album says 100.
pub fn Progress.percent(self) -> Int { @got * 100 / (@got + @needed) }
