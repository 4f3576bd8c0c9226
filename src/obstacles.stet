// Telling a collector why a swap can no longer be made.
import ../share/sticker_list
import ../share/stickers { Collection, Sticker }
import ./trade { Trade }

// Returns a sentence for each thing that's in the way, addressed to the owner of `mine`.
pub fn explain(trade: Trade, mine: Collection, theirs: Collection, partner: Str) -> List<Text> {
  // A swap that doesn't work always has a reason, and one that does has none.
  claim result.is_empty() == trade.is_possible(mine, theirs)

  (gives, gets) = (trade.gives.keys(), trade.gets.keys())
  sentence("You no longer have a spare of", gives.filter(sticker => not mine.can_spare(sticker)))
    + sentence("You no longer need", gets.filter(sticker => not mine.needs(sticker)))
    + sentence(
      "{partner} no longer has a spare of",
      gets.filter(sticker => not theirs.can_spare(sticker)),
    )
    + sentence("{partner} no longer needs", gives.filter(sticker => not theirs.needs(sticker)))
}

// There's nothing to say if there are no such stickers.
fn sentence(opening: Str, numbers: [Sticker]) -> List<Text> {
  if numbers.is_empty() { return [] }
  noun = if numbers.size == 1 { "sticker" } else { "stickers" }
  ["{opening} {noun} {sticker_list.write_numbers(numbers)}."]
}
