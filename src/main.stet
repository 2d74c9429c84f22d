import cli
import io
import system
import ./centering
import ./converting
import ./dst_reading
import ./dst_writing
import ./estimates { MovesPerMinute, Pace }
import ./hoops
import ./lengths { Hoop, Length }
import ./machines { Limits, Machine }
import ./originals
import ./outputs { Format }
import ./plans { Plan }
import ./scaling { FinishedSize, Scale }
import ./stitch_lists { StitchList }
import ./summaries { summarize }

// Converts a stitch list or a Tajima DST file for a machine with another step size.
// Write a LENGTH as 0.1mm, 3.5in or 1/6mm.
// An --out that ends in .dst gets a DST file.
data Options {
  file: cli.FileOrDash?,        // the stitch list or DST file, or else standard input
  out: cli.File?,               // where to write the new list, or else standard output
  width: Length?,               // the finished width
  height: Length?,              // the finished height. With --width, the design fits within both
  step: Length,                 // the machine's step
  max_stitch: Length,           // its longest stitch
  max_jump: Length?,            // its longest jump, or else --max-stitch
  min_stitch: Length?,          // its shortest stitch, or else one step
  hoop: Hoop,                   // its sewing area, such as 130x180mm or 5x7in
  center: Bool,                 // start at the hoop's center, and sew the design around it
  speed: MovesPerMinute = 800,  // its stitches a minute
  cut_time: Duration = 5s,      // how long a thread cut takes
  color_time: Duration = 30s,   // how long a color change takes
}

Options is cli.Cli {
  file as "FILE",
  out as "-o --out FILE",
  width as "--width LENGTH",
  height as "--height LENGTH",
  step as "--step LENGTH",
  max_stitch as "--max-stitch LENGTH",
  max_jump as "--max-jump LENGTH",
  min_stitch as "--min-stitch LENGTH",
  hoop as "--hoop SIZE"
}

fn Options.limits(self) -> Limits {
  Limits {
    step: @step,
    max_stitch: @max_stitch,
    max_jump: @max_jump else @max_stitch,
    min_stitch: @min_stitch else @step,
    hoop: @hoop,
  }
}

fn Options.finished_size(self) -> FinishedSize { FinishedSize { width: @width, height: @height } }

fn Options.pace(self) -> Pace {
  Pace { speed: @speed, cut_time: @cut_time, color_time: @color_time }
}

fn Options.format(self) -> Format {
  out = @out else return :text
  Format.for_path(out.setting().exact_bytes())
}

spec fn Options.describe(self, limits: Limits) -> Bool {
  limits.step == @step
    and limits.hoop == @hoop
    and limits.max_stitch == @max_stitch
    and limits.max_jump == (@max_jump else @max_stitch)
    and limits.min_stitch == (@min_stitch else @step)
}

fn parse_input(input: [u8]) -> StitchList {
  claim if succeeds {
    if input.starts_with("LA:") {
      any dst_reading.parse(parsed) returned read { parsed == input and result == read }
    } else {
      any stitch_lists.parse(parsed) returned read { parsed == input and result == read }
    }
  }

  if dst_reading.is_dst(input) { dst_reading.parse(input) } else { stitch_lists.parse(input) }
}

fn run(options: Options) {
  // The list that's written is the one that was read, converted at the size and for the machine
  // that the options give, and centered if they ask. So the claims on `convert` and `center` are
  // about what the user gets.
  claim before outputs.write(_, _, written, _) {
    any parse_input(_) returned read {
      any converting.convert(design, used_scale, used_machine) returned converted {
        asked = FinishedSize { width: options.width, height: options.height }
        design == read.design
          and used_scale.gives_size(read, asked, options.step)
          and options.describe(used_machine.limits)
          and written.step == options.step
          and if options.center {
            any centering.center(moved, same_machine) returned with_jump {
              moved == converted.design
                and same_machine == used_machine
                and written.design == with_jump.design
            }
          } else {
            written.design == converted.design
          }
      }
    }
  }

  claim before outputs.write(_, used_format, _, _) { used_format.suits(options.limits()) }

  // All that was read is parsed, and the command only succeeds once it has written the list.
  claim before parse_input(parsed) {
    any originals.read(_, _) returned bytes { parsed == bytes }
  }

  claim if succeeds { outputs.write returned _ }

  // The options are checked before anything is read.
  format = options.format()
  format.check_limits(options.limits())
  machine = Machine(options.limits())

  original = parse_input(originals.read(options.file?.path(), options.out?.path()))
  scale = Scale.for_size(original, options.finished_size(), options.step)
  var plan = Plan(original.design, scale, machine)
  if options.center { plan.center(machine) }

  summary = summarize(plan, machine, options.pace(), format)
  list = StitchList { step: options.step, design: plan.design }
  proof outputs.moves_fit_format(list.design.commands, format, machine.limits)
  outputs.write(options.out?.path(), format, list, summary)
}

table Fault | exit_code: u8 {
  design    | 1
  usage     | 2
  output    | 3
}

fn report(fault: Fault, message: Str) -> u8 {
  io.report(fault.exit_code, "stitchgrid: {system.unquoted_line(message)}")
}

fn main() -> u8 {
  options = cli.read<Options>("stitchgrid") catch e { return cli.report(e) }
  run(options) catch failure {
    return match failure {
      outputs.OtherFormat(e) => report(:usage, e.message())
      dst_writing.Unsuited(e) => report(:usage, e.message)
      machines.Unusable(e) => report(:usage, e.message)
      io.Error(unread) => report(:usage, "{unread}")
      originals.WouldBeReplaced(e) => report(:usage, e.message())
      dst_reading.BadFile(e) => report(:design, e.message())
      stitch_lists.BadLine(e) => report(:design, e.message())
      scaling.Unscalable(e) => report(:design, e.message)
      hoops.OutsideHoop(e) => report(:design, e.message(options.limits()))
      dst_writing.TooLarge(e) => report(:design, e.message())
      outputs.NotWritten(e) => report(:output, e.message())
    }
  }

  0
}
