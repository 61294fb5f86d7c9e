// The command line, the files and the exit codes. No other module uses a port.
import cli
import csv
import io
import system
import ./c_header { IdType }
import ./input/parsing { parse_list, parse_traffic }
import ./input/problems { BadLine }
import ./messages { Frame, Message, id_text, is_plannable, is_plannable_traffic }
import ./planner { Job, Seeds }
import ./probing { default_size, is_table_size }
import ./rejection_limit { MaxRejection, Trial, best_limit, try_limits, under_limit }
import ./report
import ./request { Request }
import ./traffic { Traffic, others_in }

// Arranges a control unit's message identifiers in a double-hashed table, and reports the costs.
data Options {
  input: cli.File,  // a CSV file with the columns name, id, frequency and max_probes
  out: cli.File?,  // the C header to write (default: only print the report)
  prefix: c_header.Prefix = "msg",  // what the header's names begin with
  slots: TableSize?,  // a power of two or a prime (default: a power of two, at most 75% full)
  seeds: SeedCount = 1000,  // how many seeds to try
  first_seed: u32 = 0,  // the seed to start from
  others: cli.File?,  // a CSV file of the bus's traffic, with the columns id and frequency
  max_rejection: MaxRejection?,  // the most slots that any lookup may read, or auto to choose
  short_ids: Bool,  // store 16-bit identifiers, up to 0xFFFF
}
  where seeds + first_seed <= 1 << 32, "--first-seed and --seeds go past the last seed, 4294967295",
    max_rejection != :auto or others is not none, "--max-rejection auto needs --others"

Options is cli.Cli {
  input as "MESSAGES", out as "-o --out", max_rejection as "--max-rejection N"
}

type TableSize = Int where is_table_size(it), "must be a power of two or a prime, up to 1048576"
type SeedCount = Int where 1 <= it <= 1 << 32

// The only write is the all-or-nothing save of the header, and only to a file that isn't an input.
claim never uses files except [files.read, io.save_or_print]

claim before io.save_or_print(out, _) {
  io.read returned _ and every io.read(input, _) returned _ {
    out is some(path) and io.is_same_file(input, path) returned false
  }
}

type Failure = no_table(explanation: Text) | bad_input(Text) | lost_output(Text)

fn read_messages(file: cli.File) -> List<Message> {
  claim if succeeds { is_plannable(result) } else { fails :bad_input(_) }

  read_csv(file, bytes => parse_list(bytes))
}

fn read_traffic(file: cli.File) -> List<Frame> {
  claim if succeeds { is_plannable_traffic(result) } else { fails :bad_input(_) }

  read_csv(file, bytes => parse_traffic(bytes))
}

fn read_csv<T: Owned>(file: cli.File, parser: fn([u8]) -> T fails csv.ParseError | BadLine) -> T {
  parser(io.read(file.path())) catch e {
    fail Failure.bad_input(match e {
      io.Error(reason) => "{reason}"
      csv.ParseError(reason) => "{file.text()}: {reason}"
      BadLine(bad) => "{file.text()}: line {bad.line}: {bad.problem.advice}"
    })
  }
}

fn refuse_overwriting(input: cli.File, out: cli.File, contents: Str) {
  is_same = io.is_same_file(input.path(), out.path()) catch e { fail Failure.lost_output("{e}") }
  if is_same { fail Failure.bad_input("--out would overwrite {contents}") }
}

// If an identifier were cut to 16 bits, it wouldn't be found, and an unknown one might pass for it.
fn refuse_long_ids(messages: [Message], input: cli.File) {
  long = messages.first_where(message => message.id > 0xffff) else return
  problem = "{long.name} has the id {id_text(long.id)}, but --short-ids allows at most 0xFFFF"
  fail Failure.bad_input("{input.text()}: {problem}")
}

fn save_header(out: cli.File, header: Str) {
  claim if succeeds { io.save_or_print returned _ } else { fails :lost_output(_) }

  io.save_or_print(out.path(), write => write(header)) catch e {
    fail Failure.lost_output("can't write the table: {e}")
  }
}

fn print_report(text: Str) {
  claim if succeeds { io.with_stdout returned _ } else { fails :lost_output(_) }

  io.with_stdout(print => print(text)) catch e {
    fail Failure.lost_output("the report is incomplete: {e}")
  }
}

fn run(options: Options) {
  // It answers once, for the files that were read and the options that were given.
  claim answer.calls.size <= 1
  claim before answer(request, given) {
    given == options and any read_messages(source) returned listed {
      source == options.input
        and is_asked_for(request, options, listed)
        and if options.others is some(file) {
          any read_traffic(export) returned bus {
            export == file and request.traffic == Traffic(bus, listed)
          }
        } else {
          request.traffic is none
        }
    }
  }

  // With `auto`, the limits were tried on that same list, size, seeds and traffic.
  claim before answer(request, _) {
    if options.max_rejection is some(:auto) {
      any try_limits(job) returned trials {
        read_messages(options.input) returned job.messages
          and job.size == request.size
          and job.seeds == request.seeds
          and job.others == others_in(request.traffic)
          and trials == request.trials
      }
    }
  }

  claim (fails :no_table(_)) == (answer failed :no_table(_))
  claim if succeeds { answer returned _ }

  listed = read_messages(options.input)
  traffic = if options.others is some(file) { Traffic(read_traffic(file), listed) } else { none }
  if options.out is some(out) {
    refuse_overwriting(options.input, out, "the message list")
    if options.others is some(file) {
      refuse_overwriting(file, out, "the bus's traffic, {file.text()}")
    }
  }

  size = options.slots else default_size(listed.size)
  seeds = Seeds { first: options.first_seed, last: u32(options.seeds - 1 + options.first_seed) }

  // The limit that `auto` chooses is planned again, just as if it had been given.
  var trials = List<Trial>()
  if options.max_rejection is some(:auto) {
    trials = try_limits(Job { messages: listed, size, seeds, others: others_in(traffic) })
  }

  rejection_limit = match options.max_rejection {
    none => none
    some(:at_most(most)) => most
    some(:auto) => best_limit(trials)
  }

  messages = under_limit(listed, rejection_limit)
  id_type: IdType = if options.short_ids { :short } else { :full }
  answer(Request { messages, size, seeds, traffic, rejection_limit, trials, id_type }, options)
}

spec fn is_asked_for(request: Request, options: Options, listed: [Message]) -> Bool {
  request.messages == under_limit(listed, request.rejection_limit)
    and request.size == (options.slots else default_size(listed.size))
    and is_table_size(request.size)
    and request.seeds.first == options.first_seed
    and request.seeds.last - request.seeds.first + 1 == options.seeds
    and (request.id_type is :short) == options.short_ids
    and match options.max_rejection {
      none => request.rejection_limit is none and request.trials.is_empty()
      some(:at_most(most)) => request.rejection_limit == most and request.trials.is_empty()
      some(:auto) => request.rejection_limit == best_limit(request.trials)
    }
}

fn answer(request: Request, options: Options) {
  proved require request.job().is_plannable()

  // It plans once, for that request.
  claim planner.plan.calls.size <= 1
  claim before planner.plan(job) { job == request.job() }

  // The header and the reports are all made from that request and its outcome, unchanged.
  claim before c_header.render(messages, built, prefix, rejection_limit, id_type) {
    messages == request.messages
      and prefix == options.prefix
      and rejection_limit == request.rejection_limit
      and id_type == request.id_type
      and any planner.plan returned :planned(found) { found.table == built }
  }

  claim before report.planned(reported, found) {
    reported == request and planner.plan returned :planned(found)
  }

  claim before report.crowded(reported, hashing, rows) {
    reported == request and planner.plan returned :crowded(hashing, rows)
  }

  claim before report.overfull(reported) { reported == request and planner.plan returned :overfull }
  claim before save_header(_, header) { c_header.render returned header }
  claim before print_report(text) { report.planned returned text }

  // A table is refused just when its identifiers don't fit, and then nothing is saved or reported.
  claim (fails :bad_input(_))
    == (request.id_type is :short
      and planner.plan returned :planned(_)
      and request.messages.any(message => message.id >= 1 << 16))

  claim if fails :bad_input(_) { save_header never called and print_report never called }

  // It says that there's no table just when the planner does.
  claim (fails :no_table(_))
    == (planner.plan returned :crowded(_, _) or planner.plan returned :overfull)

  claim if succeeds { print_report returned _ }
  claim if succeeds and options.out is some(out) { save_header(out, _) returned _ }

  plan = match planner.plan(request.job()) {
    :planned(found) => found
    :crowded(hashing, rows) => fail Failure.no_table(report.crowded(request, hashing, rows))
    :overfull => fail Failure.no_table(report.overfull(request))
  }

  // This follows the planning, since --short-ids mustn't change the failure when there's no table.
  if request.id_type is :short { refuse_long_ids(request.messages, options.input) }

  if options.out is some(out) {
    header = c_header.render(
      request.messages, plan.table, options.prefix, request.rejection_limit, request.id_type,
    )
    save_header(out, header)
  }

  print_report(report.planned(request, plan))
}

fn complain(exit_code: u8, message: Str) -> u8 {
  io.report(exit_code, "slotplan: {system.unquoted_line(message)}")
}

fn main() -> u8 {
  options = cli.read<Options>("slotplan", reject_repeats: true) catch e { return cli.report(e) }
  run(options) catch failure {
    return match failure {
      :no_table(explanation) => {
        io.print_error(explanation)
        1
      }
      :bad_input(message) => complain(2, message)
      :lost_output(message) => complain(3, message)
    }
  }

  0
}
