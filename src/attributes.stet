// Extended attributes, which include access control lists and a program's capabilities.
import system { FsError, OpenFile }
import unix
import ./protocol { Name }

const access_list = "system.posix_acl_access"
const list_prefix = "system.posix_acl_"

pub fn attribute_names(file: OpenFile) -> List<Name> {
  claim if succeeds {
    any FileInfo.read_attributes(asked) returned answer {
      identical(asked, file) and (answer == :ok(result) or answer == :failed(:unsupported))
    }
  }

  match FileInfo.read_attributes(file) {
    :ok(names) => names
    :failed(:unsupported) => []
    :failed(reason) => fail reason
  }
}

pub fn has_access_list(names: [Name]) -> Bool { names.has(access_list.bytes) }

// The original, whose attributes have these names, has no access list, or else its copy was seen to
// have the same one.
pub spec fn loses_no_list(original: OpenFile, duplicate: OpenFile, names: [Name]) -> Bool {
  not names.has("system.posix_acl_access".bytes)
    or any FileInfo.get_attribute(file, name) returned :ok(list) {
      identical(file, original) and name == "system.posix_acl_access" and has_list(duplicate, list)
    }
}

spec fn has_list(file: OpenFile, list: [u8]) -> Bool {
  any FileInfo.get_attribute(asked, name) returned :ok(found) {
    identical(asked, file) and name == "system.posix_acl_access" and found == list
  }
}

// Returns each attribute's value by its name.
pub fn attributes_of(file: OpenFile) -> Map<Text, List<u8>> {
  var attributes = Map<Text, List<u8>>()
  for listed in attribute_names(file) {
    // Stet only takes an attribute's name as text.
    name = listed.utf8() else fail FsError.unsupported
    match FileInfo.get_attribute(file, name) {
      :ok(value) => attributes[name] = value
      :failed(reason) => fail reason
    }
  }

  attributes
}

// An attribute that can't be copied is no reason to lose the whole file, so it's left out. The
// closing comparison then lists the file. Returns false if that happens to the access list.
pub fn copy_attributes(original: OpenFile, duplicate: OpenFile, names: [Name]) -> Bool {
  claim if result { loses_no_list(original, duplicate, names) } else { not names.is_empty() }

  for listed in names {
    if listed.utf8() is some(name)
        and name != access_list
        and FileInfo.get_attribute(original, name) is :ok(value) {
      _ = FileControl.set_attribute(duplicate, name, value)
    }
  }

  // An access list sets the mode too, which may take away the right to set the other attributes.
  if not has_access_list(names) { return true }
  :ok(list) = FileInfo.get_attribute(original, access_list) else return false
  _ = FileControl.set_attribute(duplicate, access_list, list)

  // A disk may accept a list, and then not keep it.
  FileInfo.get_attribute(duplicate, access_list) == :ok(list)
}

// Returns whether the folder has an access list, or a default one.
pub fn has_any_list(folder: OpenFile) -> Bool {
  attribute_names(folder).any(name => name.starts_with(list_prefix))
}

// A new folder inherits its parent's default access list, and would pass it on to the whole copy.
pub fn clear_access_lists(folder: OpenFile) {
  for listed in attribute_names(folder) {
    // Linux removes a list that's set to nothing.
    if listed.utf8() is some(name)
        and name.starts_with(list_prefix)
        and FileControl.set_attribute(folder, name, []) is :failed(reason) {
      fail reason
    }
  }
}
