// Follows one vessel from report to report.
must not panic

import server/store
import ./geo { Fix }

pub type Track { pub readonly latest: Fix? = none }

pub Track is store.Row

pub fn Track.new() -> Track { Track {} }

pub fn Track.advance(edit self, fix: Fix) { @latest = fix }
