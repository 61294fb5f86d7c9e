// Writes a plan as a C99 header. Its lookup has to stay in step with probing.stet and
// SlotTable.lookup, which test/c_lookup.py checks by compiling and running it.
import xxh
import ./messages { Message, is_c_word }
import ./probing {
  Hashing, Probes, SlotCount, first_multiplier, golden_multiplier, second_multiplier,
}
import ./slot_table { SlotTable }

// Begins every name in the header, so that one program can have a table for each bus.
pub type Prefix = Text
  where is_prefix(it), "must be a letter, and then letters, digits or underscores"

fn is_prefix(text: Str) -> Bool {
  text.get(0) is some(first) and first.is_letter() and is_c_word(text)
}

// The elements of the array of identifiers. A lookup compares all 32 bits of its argument with
// either, so 0x100A0 is never taken for 0x00A0.
pub table IdType | c_name: Str | bytes: Size {
  short          | "uint16_t"  | 2
  full           | "uint32_t"  | 4
}

pub fn render(
  messages: [Message],
  built: SlotTable,
  prefix: Prefix,
  rejection_limit: Probes?,
  id_type: IdType,
) -> Text {
  proved require built.holds_only(messages)

  // The compiler never has to cut an identifier down to fit the array.
  proved require every slot in built.slots {
    if id_type is :short and slot is some(entry) { u16.wrap(entry.id) == entry.id }
  }

  claim never panics

  id_option = if id_type is :short { " --short-ids" } else { "" }
  limit_option = if rejection_limit is some(most) { " --max-rejection {most}" } else { "" }
  comment = """
    /* Written by slotplan. Don't edit it: change the message list, and plan again.
       To repeat it: --slots {built.hashing.size} --first-seed {built.hashing.seed} --seeds 1 --prefix {prefix}{id_option}{limit_option} */
    """
  body = """
    #include <stdint.h>

    #define {prefix}_MESSAGE_COUNT {messages.size}u
    #define {prefix}_SLOT_COUNT {built.hashing.size}u
    #define {prefix}_MAX_PROBES {built.depth}u

    {row_names(messages, prefix)}
    {arrays(messages, built, prefix, id_type)}

    {lookup_function(built.hashing, prefix)}
    """
  with_include_guard(comment, body, prefix)
}

// The guard's value is a hash of the rest of the header, so a second one with the same prefix is
// only skipped if it's a copy. The + 0 is for older headers, whose guard has no value.
fn with_include_guard(comment: Str, body: Str, prefix: Prefix) -> Text {
  var hash = xxh.Xxh64.new()
  hash.add(comment)
  hash.add(body)
  fingerprint = "0x{hash.digest().hex(16).upper_ascii()}u"
  """
    {comment}
    #ifndef {prefix}_SLOTPLAN_H
    #define {prefix}_SLOTPLAN_H {fingerprint}

    {body}

    #elif {prefix}_SLOTPLAN_H + 0 != {fingerprint}
    #error "A different table with the prefix {prefix} is already included. Give each its own --prefix."
    #endif

    """
}

fn row_names(messages: [Message], prefix: Prefix) -> Text {
  var text = "/* What a lookup returns: a message's row in the list, from 0. */\n"
  text.add("#define {prefix}_UNKNOWN (-1)\n")
  for row, message in messages { text.add("#define {prefix}_ROW_{message.name} {row}\n") }
  text
}

// Two arrays need less memory than one of structs, which would be padded.
fn arrays(messages: [Message], built: SlotTable, prefix: Prefix, id_type: IdType) -> Text {
  var ids = "", rows = ""
  for slot, contents in built.slots {
    if contents is some(entry) {
      name = messages[entry.row].name
      ids.add("\n    {hex_literal(entry.id, id_type.bytes)}, /* {slot}: {name} */")
      rows.add("\n    {prefix}_ROW_{name},")
    } else {
      ids.add("\n    {hex_literal(0, id_type.bytes)}, /* {slot} is empty */")
      rows.add("\n    {prefix}_UNKNOWN,")
    }
  }

  """
    static const {id_type.c_name} {prefix}_ids[{prefix}_SLOT_COUNT] = \{{ids}
    };

    static const {row_type(messages.size).c_name} {prefix}_rows[{prefix}_SLOT_COUNT] = \{{rows}
    };
    """
}

// The size of those two arrays once they're compiled.
pub fn table_bytes(message_count: Size, size: SlotCount, id_type: IdType) -> Int {
  claim if id_type is :short {
    result
      == 2 * size
        + size * if message_count <= 128 { 1 } else if message_count <= 32_768 { 2 } else { 4 }
  }

  size * (id_type.bytes + row_type(message_count).bytes)
}

table RowType | c_name: Str | bytes: Size {
  int8        | "int8_t"    | 1
  int16       | "int16_t"   | 2
  int32       | "int32_t"   | 4
}

table row_type(message_count: Size) -> RowType {
  0..=128      => :int8
  129..=32_768 => :int16
  else         => :int32
}

fn lookup_function(hashing: Hashing, prefix: Prefix) -> Text {
  """
    /* Returns the identifier's row, or {prefix}_UNKNOWN, after at most {prefix}_MAX_PROBES probes. */
    static inline int32_t {prefix}_lookup(uint32_t id)
    \{
        uint32_t hash = id ^ {hex_literal(hashing.key())};
        hash = (hash ^ (hash >> 16)) * {hex_literal(first_multiplier)};
        hash = (hash ^ (hash >> 13)) * {hex_literal(second_multiplier)};
        hash ^= hash >> 16;

        const uint32_t step_hash = hash * {hex_literal(golden_multiplier)};
        const uint32_t step = 1u + {hashing.step_spacing()}u * (uint32_t)(((uint64_t)step_hash * {hashing.step_count()}u) >> 32);
        uint32_t slot = (uint32_t)(((uint64_t)hash * {prefix}_SLOT_COUNT) >> 32);

        for (uint32_t probe = 0u; probe < {prefix}_MAX_PROBES; probe++) \{
            const int32_t row = {prefix}_rows[slot];
            if ((row == {prefix}_UNKNOWN) || ({prefix}_ids[slot] == id)) \{
                return row;
            }
            slot += step;
            if (slot >= {prefix}_SLOT_COUNT) \{
                slot -= {prefix}_SLOT_COUNT;
            }
        }
        return {prefix}_UNKNOWN;
    }
    """
}

fn hex_literal(word: u32, bytes: Size = 4) -> Text { "0x{Int(word).hex(2 * bytes).upper_ascii()}u" }
