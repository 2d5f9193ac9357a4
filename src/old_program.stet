// The son's C module, which is in legacy/. old_program.c answers the port.
import glue
import ./page { Page }

pub port OldProgram {
  save(page: Page) readonly -> List<u8> fails glue.LibraryError
  load(file: [u8]) readonly -> Page fails glue.LibraryError
}
