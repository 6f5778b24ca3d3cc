// What the proof knows about the names that have been read so far.
part of parser

// Whether all that's been read since `earlier` is in the same part, and is found by its name.
spec fn Parser.continues(self, earlier: Parser) -> Bool {
  earlier.definitions.is_prefix_of(@definitions)
    and identical(@parts, earlier.parts)
    and identical(@part_names, earlier.part_names)
    and @part == earlier.part
    and (every name, id in earlier.names { @names.get(name) == id })
    and are_names_in(@definitions, @part, @names)
    and every id in earlier.definitions.size..@definitions.size {
      @definitions[id].part == @part
        and if @definitions[id].name is some(name) { @names.get(name) == id }
    }
}

spec fn Parser.has_own_names(self) -> Bool { are_names_in(@definitions, @part, @names) }

// Whether no part is half read, and each definition and part so far is found by its name.
spec fn Parser.is_between_statements(self) -> Bool {
  @part is none
    and @has_own_names()
    and finds_each_part(@parts, @part_names)
    and (every id, part in @parts { are_names_in(@definitions, id, part.names) })
    and every id, definition in @definitions {
      if definition.name is some(name) {
        match definition.part {
          none => @names.get(name) == id
          some(part) => part < @parts.size and @parts[part].names.get(name) == id
        }
      }
    }
}
