// All that has to be kept of a run for it to go on later. It's plain data that nothing has checked,
// until `App.resume` plays it again.
import json { Json }
import ./level { Level }
import ./plan { Trade }
import ./record { Record, blank_record }

pub data County { level: Level, seed: u32 }

// `trades` are those that stand, in the order that they were made.
pub data Work { trades: List<Trade>, record: Record }

pub const no_work = Work { trades: [], record: blank_record }

// `counties` needn't have those with no work.
pub data Progress { run_seed: u32, open: County, counties: Map<County, Work> }

pub Progress is Json { is_saved = true }

pub spec fn Progress.work_in(self, county: County) -> Work { @counties.get(county) else no_work }
