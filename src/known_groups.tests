// What the tests expect of each group that can be hidden. It's all written out, and imports
// nothing, so that a slip in the server can't change it too.

pub data KnownGroup {
  name: Text,
  title: Text,
  is_abelian: Bool,
  // The orders of its elements, as textbooks give them.
  orders: List<Int>,
  full_marks: Int,
  // A seed that hides it. The rules don't depend on the elements' names, so one stands for all.
  seed: u64,
  // With that seed, the whole table follows from the answers to these. A search found them.
  best_questions: Text,
}

pub fn KnownGroup.size(self) -> Int { @orders.size }

pub fn named(name: Str) -> KnownGroup {
  all.first_where(known => known.name == name) else panic("no such group")
}

pub fn of_size(size: Int) -> List<KnownGroup> { all.filter(known => known.size() == size) }

pub table promised_questions(size: Int) -> Int {
  4    => 6
  6    => 8
  8    => 11
  9    => 11
  10   => 12
  12   => 14
  else => panic("no group has this size")
}

// In the order that `groups` lists them.
pub const all: List<KnownGroup> = [
  KnownGroup {
    name: "C4",
    title: "the cyclic group C4",
    is_abelian: true,
    orders: [1, 2, 4, 4],
    full_marks: 10,
    seed: 9,
    best_questions: "ad bc bd cb da dd",
  },
  KnownGroup {
    name: "C2 x C2",
    title: "the product C2 x C2",
    is_abelian: true,
    orders: [1, 2, 2, 2],
    full_marks: 12,
    seed: 2,
    best_questions: "aa ab bc bd ca db",
  },
  KnownGroup {
    name: "C6",
    title: "the cyclic group C6",
    is_abelian: true,
    orders: [1, 2, 3, 3, 6, 6],
    full_marks: 13,
    seed: 37,
    best_questions: "aa ac bc cd da dd fa",
  },
  KnownGroup {
    name: "D3",
    title: "the dihedral group D3, the symmetries of a regular 3-gon",
    is_abelian: false,
    orders: [1, 2, 2, 2, 3, 3],
    full_marks: 15,
    seed: 28,
    best_questions: "ad ag bg cb dc dg fc gb",
  },
  KnownGroup {
    name: "C8",
    title: "the cyclic group C8",
    is_abelian: true,
    orders: [1, 2, 4, 4, 8, 8, 8, 8],
    full_marks: 15,
    seed: 4,
    best_questions: "bd bg df dj ff ga ha hc jg",
  },
  KnownGroup {
    name: "C4 x C2",
    title: "the product C4 x C2",
    is_abelian: true,
    orders: [1, 2, 2, 2, 4, 4, 4, 4],
    full_marks: 19,
    seed: 5,
    best_questions: "ca cd cf db dc dd df hd hj jd",
  },
  KnownGroup {
    name: "C2 x C2 x C2",
    title: "the product C2 x C2 x C2",
    is_abelian: true,
    orders: [1, 2, 2, 2, 2, 2, 2, 2],
    full_marks: 27,
    seed: 33,
    best_questions: "bj cf cg dc fc ga gf gg hd jg jj",
  },
  KnownGroup {
    name: "D4",
    title: "the dihedral group D4, the symmetries of a regular 4-gon",
    is_abelian: false,
    orders: [1, 2, 2, 2, 2, 2, 4, 4],
    full_marks: 21,
    seed: 23,
    best_questions: "ag aj bc dh fa gg ha hc hh",
  },
  KnownGroup {
    name: "Q8",
    title: "the quaternion group Q8",
    is_abelian: false,
    orders: [1, 2, 4, 4, 4, 4, 4, 4],
    full_marks: 17,
    seed: 58,
    best_questions: "af ah bd ca cf fa gf hb jc jf",
  },
  KnownGroup {
    name: "C9",
    title: "the cyclic group C9",
    is_abelian: true,
    orders: [1, 3, 3, 9, 9, 9, 9, 9, 9],
    full_marks: 15,
    seed: 52,
    best_questions: "bc cj dc fa ff gb gk hf ja kc",
  },
  KnownGroup {
    name: "C3 x C3",
    title: "the product C3 x C3",
    is_abelian: true,
    orders: [1, 3, 3, 3, 3, 3, 3, 3, 3],
    full_marks: 18,
    seed: 43,
    best_questions: "ac ad aj bf cg df fd fg hc jh kb",
  },
  KnownGroup {
    name: "C10",
    title: "the cyclic group C10",
    is_abelian: true,
    orders: [1, 2, 5, 5, 5, 5, 10, 10, 10, 10],
    full_marks: 17,
    seed: 17,
    best_questions: "bf cg dh ga gc gh ha jg kh kk mc mh",
  },
  KnownGroup {
    name: "D5",
    title: "the dihedral group D5, the symmetries of a regular 5-gon",
    is_abelian: false,
    orders: [1, 2, 2, 2, 2, 2, 5, 5, 5, 5],
    full_marks: 21,
    seed: 1,
    best_questions: "aa af ck cm dk fd fm gm hb kc mf mj",
  },
  KnownGroup {
    name: "C12",
    title: "the cyclic group C12",
    is_abelian: true,
    orders: [1, 2, 3, 3, 4, 4, 6, 6, 12, 12, 12, 12],
    full_marks: 21,
    seed: 6,
    best_questions: "ag ah bm cf cm dg dm jh md mh mk na nm pd",
  },
  KnownGroup {
    name: "C6 x C2",
    title: "the product C6 x C2",
    is_abelian: true,
    orders: [1, 2, 2, 2, 3, 3, 6, 6, 6, 6, 6, 6],
    full_marks: 25,
    seed: 8,
    best_questions: "af ah bh dh dm fk fn hf jh kk mc mp nk pg",
  },
  KnownGroup {
    name: "D6",
    title: "the dihedral group D6, the symmetries of a regular 6-gon",
    is_abelian: false,
    orders: [1, 2, 2, 2, 2, 2, 2, 2, 3, 3, 6, 6],
    full_marks: 31,
    seed: 24,
    best_questions: "ab an bj cb dn dp hh kk ma mj na nc nd nk",
  },
  KnownGroup {
    name: "Dic3",
    title: "the dicyclic group Dic3",
    is_abelian: false,
    orders: [1, 2, 3, 3, 4, 4, 4, 4, 4, 4, 6, 6],
    full_marks: 23,
    seed: 16,
    best_questions: "bg cj dh gg gh gm kc km mg mk mm mn pg pn",
  },
  KnownGroup {
    name: "A4",
    title: "the alternating group A4, the rotations of a tetrahedron",
    is_abelian: false,
    orders: [1, 2, 2, 2, 3, 3, 3, 3, 3, 3, 3, 3],
    full_marks: 25,
    seed: 10,
    best_questions: "aj cf dd dj dk gc gd jg kc mb nb ng nh pn",
  },
]
