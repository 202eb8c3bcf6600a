// `pack` writes an image of a program, and prints a report.
import cli
import io
import ../budget { Budget }
import ../image { Image }
import ../layout { GroupPages, PageSize, Paging }
import ../packing
import ../report
import ../source
import ../startup { Machine }
import ./outputs { is_safe_from }
import ./refusal { Refusal }
import ./trace_files

pub data Options {
  out: cli.File,  // where to write the image
  // the image's largest size, as bytes (30MiB) or a percentage of the grouped size, all tight
  budget: Budget = :percent(105),
  page_size: PageSize = 4096,    // the bytes in a page
  group_pages: GroupPages = 16,  // the most pages in a group
  always_group: Bool,            // never write the original order, even if it starts faster
}

pub Options is cli.Cli { out as "-o --out IMAGE", budget as "--budget SIZE" }

pub fn run(program_path: Path, traces: [cli.File], options: Options, machine: Machine) {
  // The only file that's written is an image that's just been packed, and it's within its budget.
  claim never uses files except [files.read, Image.save]
  claim never uses Stdout except [io.write_stdout]
  claim before Image.save(saved, _) {
    last packing.Job.pack(_, options.budget, options.always_group) returned packed
      and saved == packed.image
      and options.budget.allows(saved.byte_count(), packed.orders.base_size())
  }

  // It's only saved once each input has been found to be another file.
  claim before Image.save(_, path) {
    is_safe_from(program_path, :file(path))
      and every file in traces { is_safe_from(file.path(), :file(path)) }
  }

  // The same goes for the report.
  claim before io.write_stdout(_) {
    is_safe_from(program_path, :stdout)
      and every file in traces { is_safe_from(file.path(), :stdout) }
  }

  // The traces have no say in whether the program is held in memory.
  claim before source.using(_, holding, _) { holding is :on_disk or options.page_size < 1024 }

  out = options.out.path()
  inputs = [program_path] + traces.map(file => file.path())
  outputs.refuse_to_overwrite(inputs, [:file(out), :stdout])
  image_path = outputs.unless_discarded(out)
  if image_path is some(path) and outputs.is_stdout(path) {
    fail Refusal { message: "the image can't go to standard output, since the report does" }
  }

  // Reading a tiny page from a file costs far more than copying it.
  holding: source.Holding = if options.page_size < 1024 { :in_memory } else { :on_disk }
  summary = source.using(program_path, holding, program => {
    paging = Paging { program_size: program.size(), page_size: options.page_size }
    runs = trace_files.read_all(traces, paging.page_count())
    job = packing.Job {
      program,
      runs,
      machine,
      page_size: options.page_size,
      group_pages: options.group_pages,
    }

    packed = job.pack(options.budget, options.always_group)
    program.expect_unchanged()

    if image_path is some(path) { (take packed.image).save(path) }
    text = report.summary(job, packed.orders, packed.order)

    // The image is sound by now, but exit code 0 would say that it's of the current program.
    program.expect_unchanged()
    text
  }) catch packing.OverBudget(e) {
    fail Refusal {
      message: "the budget is {e.limit.with_commas()} bytes, but the image needs {e.needed.with_commas()} with no quick groups",
    }
  }

  io.write_stdout(summary)
}
