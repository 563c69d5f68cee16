// The plan that's being worked on, and the survey of it.
import ../rules/examples { Example }
import ../rules/survey { Survey }
import ../rules/tally { count_seats }

pub var plan = Example.centre_court.plan()
pub live survey = Survey(@plan)
pub live counts = count_seats(@survey.findings)
