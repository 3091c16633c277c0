// The random games' components and resources. There are more of each than fit in one word, and the
// games use those at a word's edges. Numbers that are 64 apart share a bit in a sketch.

import cadence { Column, Resource }

pub type Component = c0 | c1 | c2 | c63 | c64 | c65
pub type Global = r0 | r1 | r63 | r64 | r65

pub const component_names: List<Text> = Component.all.map(component => copy component.name)

pub fn Components.column(self, name: Str) -> edit Column<u64> {
  match Component.from_name(name) else panic("no such component") {
    :c0 => @c0
    :c1 => @c1
    :c2 => @c2
    :c63 => @c63
    :c64 => @c64
    :c65 => @c65
  }
}

pub fn Resources.named(self, name: Str) -> edit Resource<u64> {
  match Global.from_name(name) else panic("no such global") {
    :r0 => @r0
    :r1 => @r1
    :r63 => @r63
    :r64 => @r64
    :r65 => @r65
  }
}

pub data Components {
  c0: Column<u64> = Column(),
  c1: Column<u64> = Column(),
  c2: Column<u64> = Column(),
  c3: Column<u64> = Column(),
  c4: Column<u64> = Column(),
  c5: Column<u64> = Column(),
  c6: Column<u64> = Column(),
  c7: Column<u64> = Column(),
  c8: Column<u64> = Column(),
  c9: Column<u64> = Column(),
  c10: Column<u64> = Column(),
  c11: Column<u64> = Column(),
  c12: Column<u64> = Column(),
  c13: Column<u64> = Column(),
  c14: Column<u64> = Column(),
  c15: Column<u64> = Column(),
  c16: Column<u64> = Column(),
  c17: Column<u64> = Column(),
  c18: Column<u64> = Column(),
  c19: Column<u64> = Column(),
  c20: Column<u64> = Column(),
  c21: Column<u64> = Column(),
  c22: Column<u64> = Column(),
  c23: Column<u64> = Column(),
  c24: Column<u64> = Column(),
  c25: Column<u64> = Column(),
  c26: Column<u64> = Column(),
  c27: Column<u64> = Column(),
  c28: Column<u64> = Column(),
  c29: Column<u64> = Column(),
  c30: Column<u64> = Column(),
  c31: Column<u64> = Column(),
  c32: Column<u64> = Column(),
  c33: Column<u64> = Column(),
  c34: Column<u64> = Column(),
  c35: Column<u64> = Column(),
  c36: Column<u64> = Column(),
  c37: Column<u64> = Column(),
  c38: Column<u64> = Column(),
  c39: Column<u64> = Column(),
  c40: Column<u64> = Column(),
  c41: Column<u64> = Column(),
  c42: Column<u64> = Column(),
  c43: Column<u64> = Column(),
  c44: Column<u64> = Column(),
  c45: Column<u64> = Column(),
  c46: Column<u64> = Column(),
  c47: Column<u64> = Column(),
  c48: Column<u64> = Column(),
  c49: Column<u64> = Column(),
  c50: Column<u64> = Column(),
  c51: Column<u64> = Column(),
  c52: Column<u64> = Column(),
  c53: Column<u64> = Column(),
  c54: Column<u64> = Column(),
  c55: Column<u64> = Column(),
  c56: Column<u64> = Column(),
  c57: Column<u64> = Column(),
  c58: Column<u64> = Column(),
  c59: Column<u64> = Column(),
  c60: Column<u64> = Column(),
  c61: Column<u64> = Column(),
  c62: Column<u64> = Column(),
  c63: Column<u64> = Column(),
  c64: Column<u64> = Column(),
  c65: Column<u64> = Column(),
}

pub data Resources {
  r0: Resource<u64> = Resource.of(0),
  r1: Resource<u64> = Resource.of(0),
  r2: Resource<u64> = Resource.of(0),
  r3: Resource<u64> = Resource.of(0),
  r4: Resource<u64> = Resource.of(0),
  r5: Resource<u64> = Resource.of(0),
  r6: Resource<u64> = Resource.of(0),
  r7: Resource<u64> = Resource.of(0),
  r8: Resource<u64> = Resource.of(0),
  r9: Resource<u64> = Resource.of(0),
  r10: Resource<u64> = Resource.of(0),
  r11: Resource<u64> = Resource.of(0),
  r12: Resource<u64> = Resource.of(0),
  r13: Resource<u64> = Resource.of(0),
  r14: Resource<u64> = Resource.of(0),
  r15: Resource<u64> = Resource.of(0),
  r16: Resource<u64> = Resource.of(0),
  r17: Resource<u64> = Resource.of(0),
  r18: Resource<u64> = Resource.of(0),
  r19: Resource<u64> = Resource.of(0),
  r20: Resource<u64> = Resource.of(0),
  r21: Resource<u64> = Resource.of(0),
  r22: Resource<u64> = Resource.of(0),
  r23: Resource<u64> = Resource.of(0),
  r24: Resource<u64> = Resource.of(0),
  r25: Resource<u64> = Resource.of(0),
  r26: Resource<u64> = Resource.of(0),
  r27: Resource<u64> = Resource.of(0),
  r28: Resource<u64> = Resource.of(0),
  r29: Resource<u64> = Resource.of(0),
  r30: Resource<u64> = Resource.of(0),
  r31: Resource<u64> = Resource.of(0),
  r32: Resource<u64> = Resource.of(0),
  r33: Resource<u64> = Resource.of(0),
  r34: Resource<u64> = Resource.of(0),
  r35: Resource<u64> = Resource.of(0),
  r36: Resource<u64> = Resource.of(0),
  r37: Resource<u64> = Resource.of(0),
  r38: Resource<u64> = Resource.of(0),
  r39: Resource<u64> = Resource.of(0),
  r40: Resource<u64> = Resource.of(0),
  r41: Resource<u64> = Resource.of(0),
  r42: Resource<u64> = Resource.of(0),
  r43: Resource<u64> = Resource.of(0),
  r44: Resource<u64> = Resource.of(0),
  r45: Resource<u64> = Resource.of(0),
  r46: Resource<u64> = Resource.of(0),
  r47: Resource<u64> = Resource.of(0),
  r48: Resource<u64> = Resource.of(0),
  r49: Resource<u64> = Resource.of(0),
  r50: Resource<u64> = Resource.of(0),
  r51: Resource<u64> = Resource.of(0),
  r52: Resource<u64> = Resource.of(0),
  r53: Resource<u64> = Resource.of(0),
  r54: Resource<u64> = Resource.of(0),
  r55: Resource<u64> = Resource.of(0),
  r56: Resource<u64> = Resource.of(0),
  r57: Resource<u64> = Resource.of(0),
  r58: Resource<u64> = Resource.of(0),
  r59: Resource<u64> = Resource.of(0),
  r60: Resource<u64> = Resource.of(0),
  r61: Resource<u64> = Resource.of(0),
  r62: Resource<u64> = Resource.of(0),
  r63: Resource<u64> = Resource.of(0),
  r64: Resource<u64> = Resource.of(0),
  r65: Resource<u64> = Resource.of(0),
}
