// Extended attributes, which include access control lists and a program's capabilities.
import system { OpenFile }
import unix

// Returns each attribute's value by its name.
pub fn attributes_of(file: OpenFile) -> Map<Text, List<u8>> {
  var attributes = Map<Text, List<u8>>()
  names = match FileInfo.read_attributes(file) {
    :ok(found) => found
    :failed(:unsupported) => return attributes
    :failed(reason) => fail reason
  }

  for raw_name in names {
    name = system.decode_file_name(raw_name)
    match FileInfo.get_attribute(file, name) {
      :ok(value) => attributes[name] = value
      :failed(reason) => fail reason
    }
  }

  attributes
}

// An attribute that this user or this disk can't set is no reason to lose the whole file. The
// closing comparison lists it.
pub fn copy_attributes(original: OpenFile, duplicate: OpenFile) {
  var attributes = attributes_of(original).entry_list()

  // An access list sets the mode too, which may take away the right to set the other attributes.
  attributes.sort_by(attribute => attribute.key == "system.posix_acl_access")
  for attribute in attributes {
    if FileControl.set_attribute(duplicate, attribute.key, attribute.value) is :failed(reason)
        and reason is not :denied | :unsupported {
      fail reason
    }
  }
}

// A new folder inherits its parent's default access list, and would pass it on to the whole copy.
pub fn clear_access_lists(folder: OpenFile) {
  for name, _ in attributes_of(folder) {
    // Linux removes a list that's set to nothing.
    if name.starts_with("system.posix_acl_")
        and FileControl.set_attribute(folder, name, []) is :failed(reason) {
      fail reason
    }
  }
}
