// What each activity means for a case. Events don't say, so staff mark the activities.

pub type Role =
  | work     // An ordinary step, which is what an activity is until it's marked.
  | opens    // A case begins with this.
  | asks     // The agency asks the applicant for something.
  | answers  // The applicant answers, or the agency stops waiting for that.
  | closes   // A case ends with this.
