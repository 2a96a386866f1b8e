// Small sets of a candidate's rules.
import ./candidate { Search }

pub data Searches { bits: u8 }

pub inline fn Searches.only(search: Search) -> Searches { Searches { bits: u8(1) << Int(search) } }

pub inline fn Searches.has(self, search: Search) -> Bool { @bits & Searches.only(search).bits != 0 }
