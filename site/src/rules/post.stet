// How far the keeper has got through this tank's letters.
import json { Json }
import ./letters { Letter, Need }

pub const first_letter_day = 4

// One letter's arrival. A later round's, or another tank's, is another offer, though it reads the
// same.
pub data Offer { tank_number: Size, number: Size }

pub fn Offer.letter(self) -> Letter { Letter.all[@number % Letter.all.size] }

// The ids of the two jellies.
pub data Swap { left: Size, came: Size }
pub Swap is Json

pub type Reply = declined | accepted(Swap)
pub Reply is Json

pub type Refusal = letter_gone | jelly_gone | unfit(List<Need>)

// The next letter doesn't come until a night has cleared `todays_reply`.
pub data Post { answered: Size = 0, swaps: Size = 0, todays_reply: Reply? = none }
pub Post is Json

pub fn Post.todays_swap(self) -> Swap? {
  if @todays_reply is some(:accepted(swap)) { swap } else { none }
}
