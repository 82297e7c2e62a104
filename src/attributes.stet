// Extended attributes, which include access control lists and a program's capabilities.
import system { FsError, OpenFile }
import unix
import ./protocol { Name }

pub fn attribute_names(file: OpenFile) -> List<Name> {
  match FileInfo.read_attributes(file) {
    :ok(names) => names
    :failed(:unsupported) => []
    :failed(reason) => fail reason
  }
}

// Returns each attribute's value by its name.
pub fn attributes_of(file: OpenFile) -> Map<Text, List<u8>> {
  var attributes = Map<Text, List<u8>>()
  for listed in attribute_names(file) {
    // Stet only takes an attribute's name as text.
    name = listed.utf8() else fail FsError.unsupported
    match FileInfo.get_attribute(file, name) {
      :ok(value) => attributes[name] = value
      :failed(reason) => fail reason
    }
  }

  attributes
}

// An attribute that can't be copied is no reason to lose the whole file, so it's left out. The
// closing comparison then lists the file.
pub fn copy_attributes(original: OpenFile, duplicate: OpenFile, names: [Name]) {
  // An access list sets the mode too, which may take away the right to set the other attributes.
  for listed in names.sorted_by(name => name == "system.posix_acl_access".bytes) {
    if listed.utf8() is some(name) and FileInfo.get_attribute(original, name) is :ok(value) {
      _ = FileControl.set_attribute(duplicate, name, value)
    }
  }
}

// A new folder inherits its parent's default access list, and would pass it on to the whole copy.
pub fn clear_access_lists(folder: OpenFile) {
  for listed in attribute_names(folder) {
    // Linux removes a list that's set to nothing.
    if listed.utf8() is some(name)
        and name.starts_with("system.posix_acl_")
        and FileControl.set_attribute(folder, name, []) is :failed(reason) {
      fail reason
    }
  }
}
