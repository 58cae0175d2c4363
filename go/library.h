#include <stdlib.h>
#include "lib/mergedebt.h"

// The header also defines these types' names as macros, which cgo takes for a second definition.
#undef mergedebt_ExistingDataSlice
#undef mergedebt_FileStatusList
#undef mergedebt_StreamList
