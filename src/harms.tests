// Helpers for the tests that damage the files of the store `db`, and put them back.
import server/scenarios { main_host, read_file_bytes, remove_file, write_file }

// What a command says of a store's first run, if that's damaged.
pub const warning = "historian: the store's file 000002.run is damaged or missing\n"

// A position wraps around the file, so -1 is its last byte.
pub type Harm = changed(at: i16) | cut(at: i16) | lengthened | overwritten | removed | unreadable

// A file that was damaged, and a good copy of it.
pub data Casualty { name: Text, good_copy: List<u8> }

pub fn damage(name: Str, harm: Harm) -> Casualty {
  path = "db/{name}"
  good_copy = read_file_bytes(path) else panic("the store has this file")
  match harm {
    :changed(at) => {
      var contents = copy good_copy
      contents[Int(at).floor_mod(contents.size)] ^= 1
      write_file(path, contents)
    }
    :cut(at) => write_file(path, good_copy[..Int(at).floor_mod(good_copy.size)])
    :lengthened => write_file(path, concat([good_copy, [u8(0)]]))
    :overwritten => write_file(path, "x".repeat(90))
    :removed => remove_file(path)
    :unreadable => main_host().edit_disk((edit disk) => disk.denied.push(path))
  }

  Casualty { name, good_copy }
}

pub fn put_back(casualty: Casualty) {
  main_host().edit_disk((edit disk) => disk.denied.clear())
  write_file("db/{casualty.name}", casualty.good_copy)
}

pub fn store_files() -> Map<Text, List<u8>> {
  var files = main_host().edit_disk((edit disk) => disk.files)
  files.retain((path, _) => path.starts_with("db/"))
  files
}

pub fn file_names() -> List<Text> {
  store_files().keys().map(path => Text(path.trim_prefix("db/"))).sorted()
}
