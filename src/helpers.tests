import time { Date }

pub fn date(text: Str) -> Date { Date.read(text) else panic("not a date") }

pub fn january(day: Int) -> Date { Date.of(2027, 1, day) else panic("not a day in January") }
