"""Writes and reads MIDI files, with none of the page's code. An event is a tick and its bytes."""
import base64
import struct

END = b"\xff\x2f\0"


def note(start, end, pitch, velocity=100, channel=1):
    down, up = bytes([0x8F + channel, pitch, velocity]), bytes([0x8F + channel, pitch, 0])
    return [(start, down), (end, up)]


def tempo(tick, microseconds):
    return [(tick, b"\xff\x51\3" + microseconds.to_bytes(3, "big"))]


def write(tracks, end, division=120):
    """Gives the file in base64. It uses running status."""
    file = b"MThd" + struct.pack(">IHHH", 6, 1, len(tracks), division)
    for events in tracks:
        body, last, status = bytearray(), 0, None
        for tick, data in sorted(events, key=lambda event: event[0]) + [(end, END)]:
            gap = tick - last
            body += bytes(128 | gap >> shift & 127 for shift in [21, 14, 7] if gap >> shift)
            body.append(gap & 127)
            body += data[1:] if data[0] == status != 0xFF else data
            last, status = tick, data[0]
        file += b"MTrk" + struct.pack(">I", len(body)) + body
    return base64.b64encode(file).decode()


def read(encoded):
    """Gives the division and each track's events. It only knows notes and short meta events."""
    file = base64.b64decode(encoded)
    count, division = struct.unpack_from(">HH", file, 10)
    tracks, at = [], 14
    for _ in range(count):
        end = at + 8 + struct.unpack_from(">I", file, at + 4)[0]
        events, tick, at = [], 0, at + 8
        while at < end:
            gap = 0
            while file[at] >= 128:
                gap, at = (gap + file[at] - 128) * 128, at + 1
            tick, at = tick + gap + file[at], at + 1
            if file[at] >= 128:
                status, at = file[at], at + 1
            size = 2 + file[at + 1] if status == 0xFF else 2
            events.append((tick, bytes([status]) + file[at : at + size]))
            at += size
        tracks.append(events)
    return division, tracks
