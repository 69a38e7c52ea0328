import ../rules/guests { Guest }
import ./bea
import ./gary
import ./imani
import ./lines { Part }
import ./lou
import ./odile
import ./pruitt
import ./wendell

pub fn part_of(guest: Guest) -> read Part {
  match guest {
    :odile => odile.part
    :pruitt => pruitt.part
    :bea => bea.part
    :gary => gary.part
    :imani => imani.part
    :lou => lou.part
    :wendell => wendell.part
  }
}
