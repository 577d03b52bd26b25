// Whose month is being watched, and how far its clock has got.
import ../month/schedule
import ../rules/calendar { Hour }
import ./desk

pub var customer: Size = 0
pub var now: Hour = schedule.busy_friday

pub live run = desk.played[@customer]

pub fn watch(index: Size) { @customer = index }

pub fn seek(hour: Hour) { @now = hour }
