// The large game's 64 kinds of component and 16 resources, which its systems pick by number.

import cadence { Column, Resource }

pub const component_count = 64
pub const resource_count = 16

pub data Components {
  c0: Column<F32> = Column(),
  c1: Column<F32> = Column(),
  c2: Column<F32> = Column(),
  c3: Column<F32> = Column(),
  c4: Column<F32> = Column(),
  c5: Column<F32> = Column(),
  c6: Column<F32> = Column(),
  c7: Column<F32> = Column(),
  c8: Column<F32> = Column(),
  c9: Column<F32> = Column(),
  c10: Column<F32> = Column(),
  c11: Column<F32> = Column(),
  c12: Column<F32> = Column(),
  c13: Column<F32> = Column(),
  c14: Column<F32> = Column(),
  c15: Column<F32> = Column(),
  c16: Column<F32> = Column(),
  c17: Column<F32> = Column(),
  c18: Column<F32> = Column(),
  c19: Column<F32> = Column(),
  c20: Column<F32> = Column(),
  c21: Column<F32> = Column(),
  c22: Column<F32> = Column(),
  c23: Column<F32> = Column(),
  c24: Column<F32> = Column(),
  c25: Column<F32> = Column(),
  c26: Column<F32> = Column(),
  c27: Column<F32> = Column(),
  c28: Column<F32> = Column(),
  c29: Column<F32> = Column(),
  c30: Column<F32> = Column(),
  c31: Column<F32> = Column(),
  c32: Column<F32> = Column(),
  c33: Column<F32> = Column(),
  c34: Column<F32> = Column(),
  c35: Column<F32> = Column(),
  c36: Column<F32> = Column(),
  c37: Column<F32> = Column(),
  c38: Column<F32> = Column(),
  c39: Column<F32> = Column(),
  c40: Column<F32> = Column(),
  c41: Column<F32> = Column(),
  c42: Column<F32> = Column(),
  c43: Column<F32> = Column(),
  c44: Column<F32> = Column(),
  c45: Column<F32> = Column(),
  c46: Column<F32> = Column(),
  c47: Column<F32> = Column(),
  c48: Column<F32> = Column(),
  c49: Column<F32> = Column(),
  c50: Column<F32> = Column(),
  c51: Column<F32> = Column(),
  c52: Column<F32> = Column(),
  c53: Column<F32> = Column(),
  c54: Column<F32> = Column(),
  c55: Column<F32> = Column(),
  c56: Column<F32> = Column(),
  c57: Column<F32> = Column(),
  c58: Column<F32> = Column(),
  c59: Column<F32> = Column(),
  c60: Column<F32> = Column(),
  c61: Column<F32> = Column(),
  c62: Column<F32> = Column(),
  c63: Column<F32> = Column(),
}

pub data Resources {
  r0: Resource<F32> = Resource.of(0.0),
  r1: Resource<F32> = Resource.of(0.0),
  r2: Resource<F32> = Resource.of(0.0),
  r3: Resource<F32> = Resource.of(0.0),
  r4: Resource<F32> = Resource.of(0.0),
  r5: Resource<F32> = Resource.of(0.0),
  r6: Resource<F32> = Resource.of(0.0),
  r7: Resource<F32> = Resource.of(0.0),
  r8: Resource<F32> = Resource.of(0.0),
  r9: Resource<F32> = Resource.of(0.0),
  r10: Resource<F32> = Resource.of(0.0),
  r11: Resource<F32> = Resource.of(0.0),
  r12: Resource<F32> = Resource.of(0.0),
  r13: Resource<F32> = Resource.of(0.0),
  r14: Resource<F32> = Resource.of(0.0),
  r15: Resource<F32> = Resource.of(0.0),
}

pub fn Components.column(self, number: Size) -> edit Column<F32> {
  match number {
    0 => @c0
    1 => @c1
    2 => @c2
    3 => @c3
    4 => @c4
    5 => @c5
    6 => @c6
    7 => @c7
    8 => @c8
    9 => @c9
    10 => @c10
    11 => @c11
    12 => @c12
    13 => @c13
    14 => @c14
    15 => @c15
    16 => @c16
    17 => @c17
    18 => @c18
    19 => @c19
    20 => @c20
    21 => @c21
    22 => @c22
    23 => @c23
    24 => @c24
    25 => @c25
    26 => @c26
    27 => @c27
    28 => @c28
    29 => @c29
    30 => @c30
    31 => @c31
    32 => @c32
    33 => @c33
    34 => @c34
    35 => @c35
    36 => @c36
    37 => @c37
    38 => @c38
    39 => @c39
    40 => @c40
    41 => @c41
    42 => @c42
    43 => @c43
    44 => @c44
    45 => @c45
    46 => @c46
    47 => @c47
    48 => @c48
    49 => @c49
    50 => @c50
    51 => @c51
    52 => @c52
    53 => @c53
    54 => @c54
    55 => @c55
    56 => @c56
    57 => @c57
    58 => @c58
    59 => @c59
    60 => @c60
    61 => @c61
    62 => @c62
    63 => @c63
    else => panic("no such component")
  }
}

pub fn Resources.resource(self, number: Size) -> edit Resource<F32> {
  match number {
    0 => @r0
    1 => @r1
    2 => @r2
    3 => @r3
    4 => @r4
    5 => @r5
    6 => @r6
    7 => @r7
    8 => @r8
    9 => @r9
    10 => @r10
    11 => @r11
    12 => @r12
    13 => @r13
    14 => @r14
    15 => @r15
    else => panic("no such resource")
  }
}
