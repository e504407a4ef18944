// What a clerk sends.
import json { Json }
import time { Date }
import ./code { Code }
import ./money { Money }

pub const max_lines = 100  // The reply has to fit in one datagram.

pub data Line is Json { code: Code, value: Money }

pub type Lines = List<Line> where 1 <= it.size <= max_lines

pub data Request is Json { date: Date, lines: Lines }
