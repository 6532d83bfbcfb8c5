// What the two ways of keeping a bus's past have in common, and why they differ.
//
// After Set the dates a sheet has a `Logbook`, and a working bus has a `Record`. Both have an entry
// for each job, which says when it was last done and its shortest limit since. That limit is kept
// because a lighter day's use doesn't give back the miles that have been run.
//
// Days pass for both by a `run_until`, the record's in in_service.stet. It notes the visits that
// were listed, and only then calls `keep_limits`, since a visit ends the limits from before it.
//
// They differ in three ways.
//
// - A logbook only judges dates that the start has fixed, so a count of days is enough. A record
//   sets the dates, and may have meter readings, so it keeps each job's due day too.
// - A logbook's `set_day` follows the clock back, and forgets the visits after that day. A record
//   has what the mechanic entered, which mustn't be lost, so its `advance_day` only goes forward.
// - After an Undo, a logbook's `take_later` gets only limits. At worst that holds the dates back,
//   and the mechanic can overrule it. A record's gets visits too, or it would list them again.
import ./limits { Days }

// What a logbook and a record can both say of the job with this id.
pub data ShortestLimit { id: Size, limit: Days }
