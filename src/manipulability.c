// The C side of manipulability.stet.
// files: legacy
// cc: -Ilegacy legacy/geometry.c legacy/jacobian.c -lm
#include <stdio.h>
#include <stdlib.h>
#include <string.h>
#include <sys/stat.h>
#include "manip.h"
#include "stet.h"

enum { error_size = 200 };

// A granted path arrives as text, in which each byte that isn't UTF-8 is escaped as U+10FE00 plus
// that byte (stet doc system.decode_file_name). This puts those bytes back.
static void unescape(char *path) {
  const unsigned char *from = (const unsigned char *)path;
  while (*from) {
    if (from[0] == 0xf4 && from[1] == 0x8f && (from[2] == 0xba || from[2] == 0xbb) && from[3]) {
      *path++ = (char)((from[2] & 0x03) << 6 | (from[3] & 0x3f));
      from += 4;
    } else {
      *path++ = (char)*from++;
    }
  }
  *path = '\0';
}

// A pipe is refused, because the model couldn't be rebuilt from it.
static manip_model *load(Text file, char error[error_size]) {
  char *path = strdup(file.data);
  if (!path) {
    snprintf(error, error_size, "out of memory");
    return NULL;
  }
  unescape(path);

  manip_model *model = NULL;
  struct stat status;
  if (stat(path, &status) == 0 && !S_ISREG(status.st_mode)) {
    snprintf(error, error_size, "it isn't a regular file");
  } else {
    model = manip_load(path, error, error_size);
  }
  free(path);
  return model;
}

static Geometry geometry_of(const manip_model *model) {
  Geometry geometry = {.reach = model->reach};
  for (int i = 0; i < MANIP_JOINTS; i++) {
    manip_joint joint = model->joints[i];
    geometry.joints.data[i] = (Joint){
      .a = joint.a, .alpha = joint.alpha, .d = joint.d, .offset = joint.offset,
      .low = joint.low, .high = joint.high,
    };
  }
  return geometry;
}

static StetOutcome manipulability_read_geometry(Text file, StetOutcome ok(Geometry result)) {
  char error[error_size];
  manip_model *model = load(file, error);
  if (!model) return stet_fail("%s", error);

  Geometry geometry = geometry_of(model);
  manip_free(model);
  return ok(geometry);
}

static StetOutcome manipulability_Model_build(Text file, Geometry expected, StetOutcome ok(Model *result)) {
  char error[error_size];
  manip_model *model = load(file, error);
  if (!model) return stet_fail("%s", error);

  Geometry found = geometry_of(model);  // It holds only doubles, so it has no padding.
  if (memcmp(&found, &expected, sizeof found) != 0) {
    manip_free(model);
    return stet_fail("the geometry has changed since it was first read");
  }
  return ok((Model *)model);
}

static void manipulability_Model_touch(Model *self) { (void)self; }

static F64Array6 manipulability_Model_singular_values(Model *self, F64Array6 angles) {
  F64Array6 values;
  manip_singular_values((manip_model *)self, angles.data, values.data);
  return values;
}

static void manipulability_free_Model(Model *self) { manip_free((manip_model *)self); }
