"""Works out a note's pitch from its name, as a textbook would."""
import math


def fifth_of(notes):
    return round(notes * math.log2(1.5))


def steps_of(name, notes):
    """How many steps above middle C a note such as F♯4 is."""
    whole, half = 2 * fifth_of(notes) - notes, 3 * notes - 5 * fifth_of(notes)
    natural = sum([whole, whole, half, whole, whole, whole][: "CDEFGAB".index(name[0])])
    sharps = name.count("♯") - name.count("♭")
    return natural + sharps * (whole - half) + (int(name[-1]) - 4) * notes
