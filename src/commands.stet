// What `run`, `survey`, `trace` and `chain` each do with a recorded run, step by step.
import io
import ./forecast { Forecast }
import ./gains_report
import ./listings { Span }
import ./machine { Latencies, Shape }
import ./parts { Improvement, are_allowed }
import ./pipeline { Recording }
import ./report
import ./survey { Survey }

// What a command asks about a run.
pub type Question = run(List<Improvement>) | survey | trace(Span) | chain(Span)

pub spec fn Question.is_allowed(self, latencies: Latencies, shape: Shape) -> Bool {
  if self is :run(improvements) { are_allowed(latencies, shape, improvements) } else { true }
}

// A question, once any other machines that it asks about have been measured.
type Findings = run(Forecast) | survey(Survey) | trace(Span) | chain(Span)

// Writes a command's whole output.
pub fn answer(question: Question, take recording: Recording, write: fn([u8]) fails io.Error) {
  proved require question.is_allowed(recording.run.latencies, recording.run.shape)

  Recording { run, printed } = take recording

  // This comes before any output, since a run that faults shows its message alone.
  findings: Findings = match question {
    :run(improvements) => :run(Forecast.measure(run, improvements))
    :survey => :survey(Survey.measure(run))
    :trace(span) => :trace(span)
    :chain(span) => :chain(span)
  }

  report.write_cut_off(run, write)
  if question is :run(_) { report.write_printed(printed, write) }

  // What follows needs all the memory that README.md allows for an instruction.
  _ = take printed

  match findings {
    :run(forecast) => {
      report.write_length(run, write)
      report.write_profile(run, write)
      write("\n")
      gains_report.write_forecast(run, forecast, write)
    }
    :survey(survey) => {
      report.write_length(run, write)
      gains_report.write_survey(run, survey, write)
    }
    :trace(span) => listings.trace(run, span, write)
    :chain(span) => listings.chain(run, span, write)
  }
}
