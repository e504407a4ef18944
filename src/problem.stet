// The reasons why a well-formed request gets no quote.
import json { Json }

pub type Reason = no_entry | duty_too_large
pub Reason is Json

// Lines are numbered from 1.
pub data Problem is Json { line: Int, problem: Reason }

pub fn Problem.on_line(index: Size, take reason: Reason) -> Problem {
  Problem { line: index + 1, problem: reason }
}

pub data NotQuoted is Json { problems: List<Problem> }
