// A run on the file of points that the command line names.
import cli
import io
import ./job { Job }
import ./job_report
import ./options { Options }
import ./output { Output, Refused }
import ./warning

pub fn output(file: cli.FileOrDash, options: Options) -> Output {
  // The points come from the whole file, with the command line's unit and grid.
  claim before Job.new(bytes, unit, grid) {
    last io.Reader.read_all returned contents
      and contents == bytes
      and unit == options.covariance_unit()
      and identical(grid, options.grid())
  }

  // A file with a bad row is refused, and any other gets its table.
  claim if Job.new failed _ { fails }
  claim if Job.new returned _ { succeeds }

  // The table has the points that were worked out, in order, and nothing else. The copy has their
  // names and ellipses.
  claim if succeeds {
    last Job.new returned worked_out
      and job_report.is_table_of(result.printed, worked_out.points, options.style())
      and job_report.is_copy_of(result.copied, worked_out.points, options.style())
  }

  // It has the warnings that are due, and no others.
  claim if succeeds {
    last Job.new returned worked_out
      and warning.are_due_for_job(result.warnings, worked_out, options.unit)
  }

  contents = io.reader_or_stdin(file.path()).read_all() catch e {
    fail Refused { reasons: ["the file can't be read: {e}"] }
  }

  job = Job(contents, options.covariance_unit(), options.grid()) catch refusal {
    fail Refused { reasons: refusal.messages() }
  }

  Output {
    warnings: warning.due_for_job(job, options.unit),
    printed: job_report.printed(job.points, options.style()),
    copied: job_report.copied(job.points, options.style()),
  }
}
