// Measures how long a bottom half's runs take to finish, from the requests that queued them.

// A run is late once its response is more than this.
pub type Deadline = Duration where it > 0s

// What has become of one bottom half's runs. An unfinished run's response is the time so far.
pub data Responses {
  finished: Int,
  longest: Duration,  // Of all runs, so that one which never finishes doesn't look well.
  late: Int,          // Finished or not.
}

pub type ResponseMeter {
  deadline: Deadline?,
  finished: Int = 0,
  longest: Duration = 0s,
  late: Int = 0,
}

pub fn ResponseMeter.new(deadline: Deadline?) -> ResponseMeter { ResponseMeter { deadline } }

// Call this once for each run. A report does so on a copy, for the runs that are unfinished.
pub fn ResponseMeter.record(edit self, response: Duration, is_finished: Bool) {
  if is_finished { @finished += 1 }
  @longest = max(@longest, response)
  if @deadline is some(deadline) and response > deadline { @late += 1 }
}

pub fn ResponseMeter.report(self) -> Responses {
  Responses { finished: @finished, longest: @longest, late: @late }
}
