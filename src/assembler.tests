const sample = """
  limit = given + 0x10  ; a comment
  top:
    set r1, -2
    loadb r2, r1+row-1
    blt r2, limit, done
    jump top
  done:
    pad r15
    wait
  data
    bytes 1, 'a'
  row:
    text #.
  """

test "a program with every kind of line" {
  assembled = assemble(sample, Map.of_pairs([("given", 1)]))
  expected: List<Instruction> = [
    Instruction { operation: :set, register: 1, offset: 0xfffe },
    Instruction { operation: :loadb, register: 2, base: 1, offset: 0x8001 },
    Instruction { operation: :blt, register: 2, offset: 17, target: 4 },
    Instruction { operation: :jump },
    Instruction { operation: :pad, register: 15 },
    Instruction { operation: :wait },
  ]
  expect assembled.cartridge == Cartridge { code: expected, rom: [1, 'a', '#', '.'] }
  expect assembled.names.get("done") == 4
}

test "a mistake is reported with its line" {
  line = each(
    "fly r1, 2",
    "set r0, 1",
    "set r16, 1",
    "set r1",
    "set r1, 65536",
    "set r1, 1+",
    "jump nowhere",
    "wait 1",
    "bytes 256",
    "top:",
    "top = 1",
  )
  expect assemble("top:\n{line}", Map()) fails BadLine { number: 2 }
}
