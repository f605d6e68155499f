// Finds scripts that have no #! line. The kernel won't run one, so a shell has to.
import exec
import io

// As much of a file as the kernel looks at to tell what kind it is.
const header_bytes = 256

const elf_magic: [u8] = [0x7f, 'E', 'L', 'F']

// Returns the file that a command's name stands for, or none unless it can be read and is such a
// script.
pub fn find(program: Setting) -> Path? {
  path = try exec.which(program)
  var header = [u8(0); header_bytes]
  size = io.open(path).read_at(0, edit header) catch _ { return none }
  if is_for_shell(header[..size]) { path } else { none }
}

// Shells tell a binary in the same way. Only the first line counts, since an installer may have an
// archive after its commands. A script with a #! line is for the interpreter that it names.
fn is_for_shell(header: [u8]) -> Bool {
  (first_line, _) = header.cut('\n')
  not (first_line.starts_with(elf_magic) or first_line.has(0) or first_line.starts_with("#!"))
}
