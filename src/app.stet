// The state of the editor. It knows nothing about the terminal or the disk.
import ./pattern { Pattern }

pub data App { pattern: Pattern }

pub fn App.new(take opened: Pattern) -> App { App { pattern: opened } }
