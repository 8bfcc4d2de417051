expect is_name("aero-14.gen_2") and is_name("a".repeat(64))
expect not is_name(each("", "Aero", "..", "-a", "a b", "a/b", "é", "a".repeat(65)))

expect Identifier.read(`pci\ven_1a`) == Identifier.read(`PCI\VEN_1A`)
expect Identifier.read("a".repeat(200)) is not none
expect Identifier.read(each("", "A B", " A", "A\n", "É", "a".repeat(201))) is none
