// The command line. The comments on Options are what --help prints.
import cli
import ./geometry { Millimetres }
import ./hoop { HoopSize }

// Routes a line embroidery design with few thread cuts, and writes stitches.csv, preview.svg and
// comparison.txt to FOLDER.
pub data Options {
  design: cli.File,
  folder: cli.File,
  stitch_length: StitchMillimetres = 2.5,  // the longest stitch, in millimetres
  dst: cli.File?,  // also write a Tajima DST file that's ready to sew
  hoop: HoopSize?,  // the hoop's width and height for that file, in millimetres
  // leave out that file's places that are under this many millimetres from the
  // last one kept, unless it would then stray over 0.5 mm from the stitch list:
  // 0.3 to 2, in whole tenths (0.3 by default)
  shortest_stitch: ShortestMillimetres?,
}
  where (dst is none) == (hoop is none), "give both --dst and --hoop, or neither",
    shortest_stitch is none or dst is not none, "--shortest-stitch needs --dst and --hoop"

type StitchMillimetres = Millimetres where 0.1 <= it <= 12, "has to be from 0.1 to 12"
type ShortestMillimetres = Decimal(1) where 0.3 <= it <= 2, "has to be from 0.3 to 2"

pub Options is cli.Cli {
  design as "DESIGN",
  folder as "FOLDER",
  stitch_length as "--stitch-length MM",
  dst as "--dst FILE",
  hoop as "--hoop WxH",
  shortest_stitch as "--shortest-stitch MM"
}

pub fn Options.in_folder(self, name: Str) -> Path { "{@folder.path()}/{name}" }
