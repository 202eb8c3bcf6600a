// `unpack` writes the whole of an image's program.
import ../source
import ../unpacking
import ./outputs { Output, is_safe_from }

pub fn run(path: Path, out: Output) {
  // It only writes once its output has been found not to be the image.
  claim never uses files except [files.read, unpacking.to_file, Output.write]
  claim never uses Stdout except [Output.write]
  claim before unpacking.to_file(_, to) { is_safe_from(path, :file(to)) }
  claim before Output.write(to, _) { is_safe_from(path, to) }

  outputs.refuse_to_overwrite([path], [out])
  source.using(path, :on_disk, packed => {
    if out is :file(file) and unpacking.to_file(packed, file) { return }

    // What can't be taken back if a group is damaged isn't written until every group has unpacked.
    // But it's opened first, so that no memory is spent on an output that can't be written.
    out.write(add => {
      unpacked = unpacking.to_memory(packed)
      for page in 0..unpacked.layout.places.size { add(unpacked.page(page)) }
    })
  })
}
