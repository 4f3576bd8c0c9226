// A trade as it's shown, with how hard each sticker is to find.
import ../share/stickers { Sticker }
import ./matching { Supply }
import ./trade { Trade }

pub data RatedSticker { key number: Sticker, group_spares: Int }

pub data Sides { gives: List<RatedSticker>, gets: List<RatedSticker> }

pub spec fn Sides.shows(self, trade: Trade) -> Bool {
  every sticker: Sticker {
    @gives.any(it => it.number == sticker) == trade.gives.has(sticker)
      and @gets.any(it => it.number == sticker) == trade.gets.has(sticker)
  }
}

// The hardest stickers to find come first.
pub fn sides_of(trade: Trade, supply: Supply) -> Sides {
  claim result.shows(trade)

  Sides { gives: rate(trade.gives.keys(), supply), gets: rate(trade.gets.keys(), supply) }
}

pub fn Sides.by_number(self) -> Sides {
  Sides { gives: @gives.sorted_by(it => it.number), gets: @gets.sorted_by(it => it.number) }
}

// Keeps up to `count` stickers on each side.
pub fn Sides.first(self, count: Size) -> Sides {
  Sides { gives: @gives[..min(count, @gives.size)], gets: @gets[..min(count, @gets.size)] }
}

pub fn rate(numbers: [Sticker], supply: Supply) -> List<RatedSticker> {
  supply.rarest_first(numbers)
    .map(number => RatedSticker { number, group_spares: supply.spares_of(number) })
}
