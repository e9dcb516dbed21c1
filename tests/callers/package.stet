stet 55

// This file keeps the folder out of the package. Its code is for projects that have added the
// package, and test/callers.sh copies it into those.
