"""Prints the plural category that ICU gives some counts in each of our languages.

The tests compare the built-in rules with this. To add a language, list it here and run:

    python3 reference/plural_samples.py > reference/plural_samples.txt

It needs ICU's shared library, and takes nothing from the rules that it's used to check.
"""
import ctypes
import ctypes.util

LANGUAGES = """
    af am ar az be bg bn bs ca cs cy da de el en es et eu fa fi fil fr ga gd gl gu he hi hr hu hy
    id is it ja jv ka kk km kn ko ky lb lo lt lv mk ml mn mr ms mt my nb ne nl nn no pa pl ps pt
    pt-PT ro ru si sk sl sq sr sv sw ta te th tl tr uk ur uz vi yo yue zh zu
""".split()

# A rule can divide by any power of ten up to a million, so a row starts at each.
STARTS = [0, 100, 1_000, 10_000, 100_000, 1_000_000, 2_000_000, 1_000_000_000]
MARKS = {"zero": "0", "one": "1", "two": "2", "few": "f", "many": "m", "other": "."}

library = ctypes.util.find_library("icui18n")
version = library.rsplit(".", 1)[1]
icu = ctypes.CDLL(library)
open_rules = getattr(icu, f"uplrules_open_{version}")
open_rules.restype = ctypes.c_void_p
select = getattr(icu, f"uplrules_select_{version}")


def rows_of(language):
    status = ctypes.c_int(0)
    rules = ctypes.c_void_p(open_rules(language.replace("-", "_").encode(), ctypes.byref(status)))
    name = ctypes.create_string_buffer(16)

    def mark(count):
        size = select(rules, ctypes.c_double(count), name, 8, ctypes.byref(status))
        assert status.value <= 0, f"ICU failed on {language}"
        return MARKS[name.raw[: 2 * size].decode("utf-16")]

    return tuple("".join(mark(start + n) for n in range(100)) for start in STARTS)


def group_by(items, key):
    groups = {}
    for item in items:
        groups.setdefault(key(item), []).append(item)
    return groups


print(f"# Written by plural_samples.py from ICU {version}. Each paragraph begins with its languages.")
print("# A row marks 100 counts in turn, and holds from each of the counts that follow it.")
print("# " + ", ".join(f"{mark} is {name}" for name, mark in MARKS.items()))
for rows, languages in group_by(LANGUAGES, rows_of).items():
    print("\n" + " ".join(languages))
    for row, starts in group_by(STARTS, dict(zip(STARTS, rows)).get).items():
        print(row, *starts)
