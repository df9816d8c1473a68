// Every reason that the game has for refusing a request. A client gets the case's name as a code.
import error

pub table Refusal     | message: Literal {
  no_such_member      | "nobody has signed up with that name"
  already_enrolled    | "they are already in this game"
  game_is_full        | "this game has no room for another stud"
  already_started     | "the game has already started"
  no_studs            | "enroll a trainee first"
  wrong_year          | "that isn't the current year"
  not_playing         | "the game hasn't started, or is over"
  not_finished        | "the ten years aren't over yet"
  not_revealed        | "the instructor hasn't revealed the true values yet"
  bidding_open        | "no bull can be bought until the hammer"
  bidding_closed      | "bidding isn't open"
  not_on_sale         | "that bull isn't in this year's catalog"
  bid_too_low         | "a bid is under its bull's asking price"
  already_sold        | "that bull has been sold"
  too_many_purchases  | "your stud has bought all the bulls that it may this year"
  not_enough_cash     | "your stud can't afford that"
  not_your_bull       | "your stud doesn't own that bull"
  too_late_to_test    | "the records wouldn't arrive before the game ends"
  too_many_daughters  | "that's more daughters than your stud may order in a year"
  no_such_cow         | "that cow isn't in the herdbook"
  too_closely_related | "their kinship is over the instructor's limit"
  already_in_calf     | "that cow has already been mated this year"
  too_many_matings    | "your stud has made all the matings that it may this year"
}

pub fn Refusal.to_error(self) -> error.Error { error.conflict("{@message}", code: "{self}") }
