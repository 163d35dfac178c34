// The state of the game: the case that's open, and what's been done about it.
import ./rules/dealer { CaseNumber, deal }
import ./rules/inquiry { Inquiry }
import ./rules/yard { Spot }

pub var number: CaseNumber = 1
pub var inquiry = Inquiry()

pub live mystery = deal(@number)

pub fn sweep(spot: Spot) { _ = @inquiry.sweep(spot) }

pub fn allows_motion() -> Bool { not Window.matches_media("(prefers-reduced-motion: reduce)") }
