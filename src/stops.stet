// A stop on the conversion list: a box with its home, and what the carrier should look at.
import ./book { Mailbox }
import ./doubts { Doubt }

pub data Stop {
  mailbox: Mailbox,
  home: Size?,
  choices: List<Size>,  // the homes that a box with none might belong to
  doubts: List<Doubt>,
}

pub type Status = confirmed | matched | check | settle | unmatched

pub fn Stop.status(self) -> Status {
  claim (result == :confirmed) == (@mailbox.written_home is not none)
  claim if result is :matched | :check { @home is not none }

  if @mailbox.written_home is not none { return :confirmed }
  if @home is none {
    return if @choices.is_empty() { :unmatched } else { :settle }
  }

  if @doubts.is_empty() { :matched } else { :check }
}
