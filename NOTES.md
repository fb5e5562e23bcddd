# Notes

## Open questions about the spec
- **Which file system?** The spec names none. A volume here is ext2 in an image file, so that
  other people's tools can make the inputs and judge the result.
- **Are two files with the same path and the same bytes "different"?** They're treated as
  different, and both are kept. They may have different owners, and a merge never reads contents.
- **Is a group an owner?** Yes. The table has to give every user and every group on the second
  volume, including 0, and including those that are only named in an access control list.
- **Whose permissions does a merged folder get?** The first volume's. That can open the second's
  files to more people, or fewer, so the list of changes says where the two differed.

## Rules that must always hold
1. Every file from either volume can still be reached, and has the same bytes.
2. No data block moves, and nothing is ever written over one.
3. Two files with the same path are both kept, under different names.
4. If an owner is missing from the table, nothing is written.
5. The list of changed paths leaves none out.
6. A crash or a power cut loses nothing. Running the same command again finishes the merge.
